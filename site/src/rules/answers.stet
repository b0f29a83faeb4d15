// What a row's cells say about consent, if each is in its own column. `slips` says whether it is.
import ./cells { Row }
import ./columns { Section }
import ./consent { Consent, Veto }

// What all of a row's consent cells say. If they differ, even by a blank, it isn't understood.
pub fn consent_as_written(row: Row, section: Section) -> Consent {
  first = section.find(:consent) else return :unrecorded
  answer = consent.parse(row.cell(first))
  differs = any at in first + 1..section.columns.size {
    section.columns[at].role is :consent and consent.parse(row.cell(at)) != answer
  }

  if differs { :unreadable } else { answer }
}

pub fn vetoes_in(row: Row, section: Section) -> List<Veto> {
  var vetoes = List<Veto>()
  for at, column in section.columns {
    if column.veto is some(veto) and veto.is_cast_by(row.cell(at)) { vetoes.push(veto) }
  }

  vetoes
}
