{
  "deps/extra/data_table/data_table.Say.table_search: Search": "検索",
  "deps/extra/data_table/data_table.Say.table_filter: Filter by {column}": "{column}で絞り込む",
  "deps/extra/data_table/data_table.Say.table_filter_in_use: Filter by {column} ({count, number})": "{column}で絞り込む（{count, number}）",
  "deps/extra/data_table/data_table.Say.table_yes: Yes": "はい",
  "deps/extra/data_table/data_table.Say.table_no: No": "いいえ",
  "deps/extra/data_table/data_table.Say.table_number: {n, number}": "{n, number}",
  "deps/extra/data_table/data_table.Say.table_reset: Reset": "リセット",
  "deps/extra/data_table/data_table.Say.table_columns: Columns": "表示する列",
  "deps/extra/data_table/data_table.Say.table_resize: Resize {column}": "{column}の幅を変える",
  "deps/extra/data_table/data_table.Say.table_sort: Sort by": "並べ替え",
  "deps/extra/data_table/data_table.Say.table_unsorted: Default order": "元の順",
  "deps/extra/data_table/data_table.Say.table_ascending: {column}, ascending": "{column}（昇順）",
  "deps/extra/data_table/data_table.Say.table_descending: {column}, descending": "{column}（降順）",
  "deps/extra/data_table/data_table.Say.table_sort_rank: {column}, sort {rank, number}": "{column}（{rank, number}番目の並べ替え）",
  "deps/extra/data_table/data_table.Say.table_blank: (blank)": "（空欄）",
  "deps/extra/data_table/data_table.Say.table_loading: Loading…": "読み込み中…",
  "deps/extra/data_table/data_table.Say.table_no_rows: Nothing here yet": "まだありません",
  "deps/extra/data_table/data_table.Say.table_no_matches: No results": "見つかりません",
  "deps/extra/data_table/data_table.Say.table_no_matches_hint: Try other words, or fewer filters.": "別の言葉で検索してください。",
  "deps/extra/data_table/data_table.Say.table_clear_filters: Clear filters": "絞り込みを解除",
  "deps/extra/data_table/data_table.Say.table_select_row: Select {row}": "{row}を選択",
  "deps/extra/data_table/data_table.Say.table_select_page: Select all rows shown": "表示中の行をすべて選択",
  "deps/extra/data_table/data_table.Say.table_select_all: Select all {total, number}": "{total, number}件すべてを選択",
  "deps/extra/data_table/data_table.Say.table_selected: {count, number} of {total, number} selected": "{total, number}件中{count, number}件を選択中",
  "deps/extra/data_table/data_table.Say.table_clear_selection: Clear selection": "選択を解除",
  "deps/extra/data_table/data_table.Say.table_showing: {first, number}–{last, number} of {total, number}": "{total, number}件中 {first, number}～{last, number}件",
  "deps/extra/data_table/data_table.Say.table_page_size: Rows per page": "表示件数",
  "deps/extra/data_table/pagination.Say.pagination_pages: Pages": "ページ",
  "deps/extra/data_table/pagination.Say.pagination_page: Page {page, number}": "{page, number}ページ",
  "deps/extra/data_table/pagination.Say.pagination_number: {page, number}": "{page, number}",
  "deps/extra/data_table/pagination.Say.pagination_previous: Previous page": "前のページ",
  "deps/extra/data_table/pagination.Say.pagination_next: Next page": "次のページ",
  "site/src/app.Say.title: Roster to Doorknock Sheets": "名簿から安否確認票",
  "site/src/app.Say.steps: Steps": "手順",
  "site/src/app.Say.step: {step, select, roster {Roster} addresses {Addresses} households {Households} rounds {Rounds} other {Print}}": "{step, select, roster {名簿} addresses {住所} households {世帯} rounds {コース} other {印刷}}",
  "site/src/app.Say.next: Next: {step}": "次へ：{step}",
  "site/src/app.Say.rows: {count, plural, one {# row} other {# rows}}": "{count}行",
  "site/src/app.Say.unclear: {count, plural, =0 {All clear} other {# unclear}}": "{count, plural, =0 {不明なし} other {不明 #件}}",
  "site/src/views/addresses_step.Say.unclear: {count, plural, one {# unclear address} other {# unclear addresses}}": "不明な住所 {count}件",
  "site/src/views/households_step.Say.unclear: Unclear": "住所不明",
  "site/src/app.Say.households: {count, plural, one {# household} other {# households}}": "{count}世帯",
  "site/src/views/households_step.Say.households: Households": "世帯一覧",
  "site/src/views/master_list.Say.households: Households": "世帯数",
  "site/src/views/rounds_step.Say.households: {count, plural, one {# household} other {# households}}": "{count}世帯",
  "site/src/app.Say.rounds: {count, plural, =0 {None yet} one {# round, {minutes} min} other {# rounds, ≤ {minutes} min}}": "{count, plural, =0 {まだありません} other {#コース・最長{minutes}分}}",
  "site/src/app.Say.sheets: {count, plural, one {# check sheet} other {# check sheets}}": "確認票 {count}組",
  "site/src/app.Say.print_from_last_step: This step is private. Go to step 5 to print the sheets.": "この画面には個人情報があるため印刷できません。手順5から印刷してください。",
  "site/src/app.Say.not_kept: This browser won’t keep the roster. Save a copy before you reload the page or change its language.": "このブラウザでは名簿を保持できません。再読み込みや言語の切り替えの前に、控えを保存してください。",
  "site/src/app.Say.nothing_yet: There’s nothing here until there’s a roster.": "名簿を貼り付けると、ここに表示されます。",
  "site/src/app.Say.go_paste: Paste a roster": "名簿を貼り付ける",
  "site/src/views/addresses_step.Say.unclear_help: Correct what you can. The rest are printed on a list of their own, so that nobody is forgotten.": "わかるものは直してください。残りは別のリストに印刷されるので、確認もれになりません。",
  "site/src/views/addresses_step.Say.all_clear: Every address was understood.": "すべての住所を読み取れました。",
  "site/src/views/addresses_step.Say.on_line: Line {line}": "{line}行目",
  "site/src/views/addresses_step.Say.address_on: Address on line {line}": "{line}行目の住所",
  "site/src/views/addresses_step.Say.reads_as: Reads as {address}": "{address} と読み取ります",
  "site/src/views/addresses_step.Say.save: Save": "保存",
  "site/src/views/roster_files.Say.save: Save a copy": "控えを保存",
  "site/src/views/addresses_step.Say.saved: Line {line} was corrected.": "{line}行目を直しました。",
  "site/src/views/addresses_step.Say.remove: Remove line {line} from the roster": "{line}行目を名簿から削除",
  "site/src/views/addresses_step.Say.removed: Line {line} was removed.": "{line}行目を削除しました。",
  "site/src/views/addresses_step.Say.not_removed: Line {line} wasn’t removed, because it withholds consent for another row with this name, or another row’s address depends on it. Correct its address instead.": "{line}行目は削除しませんでした。この行の不同意が、同じ氏名のほかの行にも適用されているか、ほかの行の住所の判断にこの行が使われているためです。住所を直してください。",
  "site/src/views/addresses_step.Say.unified: Unified addresses": "表記をそろえた住所",
  "site/src/views/addresses_step.Say.unified_help: Kanji, wide digits and hyphens all come out one way. Addresses are printed for everyone, with or without consent.": "漢数字・全角数字・ハイフンを一つの書き方にそろえます。住所は、同意の有無にかかわらず印刷されます。",
  "site/src/views/addresses_step.Say.line: Line": "行",
  "site/src/views/addresses_step.Say.written: As written": "名簿の表記",
  "site/src/views/addresses_step.Say.town: Town": "町名",
  "site/src/views/addresses_step.Say.numbers: District, block, number": "丁目-番-号",
  "site/src/views/addresses_step.Say.building: Building": "建物名",
  "site/src/views/addresses_step.Say.door: Room": "部屋",
  "site/src/views/check_sheet.Say.door: Door": "訪問先",
  "site/src/views/street.Say.door: Round {round}: {address} {name}": "{round}コース：{address} {name}",
  "site/src/views/changes.Say.undo: Undo": "元に戻す",
  "site/src/views/changes.Say.too_late: That can’t be undone, because the roster has changed since.": "その後に名簿が変わったため、元に戻せません。",
  "site/src/views/check_sheet.Say.round: Round {letter}": "{letter}コース",
  "site/src/views/master_list.Say.round: Round": "コース",
  "site/src/views/rounds_step.Say.round: Round {letter}": "{letter}コース",
  "site/src/views/check_sheet.Say.detail: {count, plural, one {# household} other {# households}}, {span}": "{count}世帯　{span}",
  "site/src/views/households_step.Say.detail: {detail, select, name {Name} people {People} phone {Phone} other {Help}}": "{detail, select, name {氏名} people {人数} phone {電話} other {支援}}",
  "site/src/views/check_sheet.Say.volunteers: Volunteers": "担当者",
  "site/src/views/check_sheet.Say.date: Date and time": "日時",
  "site/src/views/check_sheet.Say.number: No.": "番号",
  "site/src/views/check_sheet.Say.household: Household": "世帯",
  "site/src/views/check_sheet.Say.notes: Notes": "メモ",
  "site/src/views/check_sheet.Say.block: {town} District {district}, block {block}": "{town} {district}丁目{block}番",
  "site/src/views/check_sheet.Say.advice: Knock at every door, named or not. Stay out of damaged buildings. For fire or injury, call 119.": "名前の記載がないお宅も必ず訪ねてください。壊れた建物には入らないでください。火災やけが人は119番へ。",
  "site/src/views/check_sheet.Say.return_to: Bring this sheet back to {place}.": "この票は{place}へ持ち帰ってください。",
  "site/src/views/check_sheet.Say.ending: End of round {letter}": "{letter}コースはここまで",
  "site/src/views/check_sheet.Say.return_it: Bring this sheet back to the meeting point.": "この票は集合場所へ持ち帰ってください。",
  "site/src/views/group_names.Say.group: Group {number}": "{number}班",
  "site/src/views/group_names.Say.no_group: No group": "班なし",
  "site/src/views/households_step.Say.repeats: {count, plural, =0 {No repeat rows} one {# repeat row combined} other {# repeat rows combined}}": "{count, plural, =0 {重複はありません} other {重複していた#行をまとめました}}",
  "site/src/views/households_step.Say.repeats_help: Rows are one household if they have the same name at the same door.": "住所と氏名がどちらも同じ行を、一つの世帯とします。",
  "site/src/views/households_step.Say.lines: {count, plural, one {Line {lines}} other {Lines {lines}}}": "{lines}行目",
  "site/src/views/households_step.Say.worth_a_look: Worth a look": "確認をおすすめします",
  "site/src/views/households_step.Say.mixed_consent: The rows disagree about consent, so the stricter one is followed.": "行によって同意の内容が違うため、厳しいほうに従います。",
  "site/src/views/households_step.Say.held_back: These may be the same person, so what one row objects to is held back for the others too.": "同じ方かもしれないため、どれかの行が同意していない項目は、ほかの行の分も印刷しません。",
  "site/src/views/households_step.Say.objected: There’s a no or an “only” in a column that can only object, so the whole row counts as a no.": "不同意だけを読み取る列に「×」や「〜のみ」があるため、その行全体を不同意として扱います。",
  "site/src/views/households_step.Say.withdrawn: There’s something other than a blank, なし, 無し or 無 in a column for withdrawals (撤回), so the whole row counts as a no.": "撤回の列に、空欄・「なし」・「無し」・「無」以外の記入があるため、その行全体を不同意として扱います。",
  "site/src/views/households_step.Say.unreadable_consent: The consent wasn’t understood, or the row has too many or too few cells. Only the address is printed. The same goes for a row whose consent columns differ.": "同意欄を読み取れないか、列の数が見出しと合いません。住所だけを印刷します。複数の同意欄の内容が違う行も同じです。",
  "site/src/views/households_step.Say.silent_help: They need help, but that can’t be shared. A round allows extra time for them without saying why.": "支援が必要ですが、共有の同意がありません。理由は載せずに、コースの時間だけを加算します。",
  "site/src/views/households_step.Say.same_door: Different names share a door. They’re kept as separate households.": "同じ住所に別の氏名があります。別々の世帯として扱います。",
  "site/src/views/households_step.Say.same_name: One name has several addresses. Each is kept, in case they’re different people.": "同じ氏名に複数の住所があります。別の方かもしれないので、すべて残します。",
  "site/src/views/households_step.Say.mixed_groups: The rows at one door give different groups. The door is in the first that’s given.": "同じ住所の行に別々の班が書かれています。最初に書かれた班に入れます。",
  "site/src/views/households_step.Say.without_group: No row at this door gives a group. It goes with the nearest door before it in its block that has one, or else the nearest after, or else in “No group”.": "この住所のどの行からも班を読み取れません。同じ街区で班のわかる直前の住戸、なければ直後の住戸と同じ班に入れ、どちらもなければ「班なし」とします。",
  "site/src/views/households_step.Say.households_help: In walking order. This table is for you alone, and is never printed.": "歩く順に並んでいます。この表は事務局の確認用で、印刷されません。",
  "site/src/views/households_step.Say.address: Address": "住所",
  "site/src/views/households_step.Say.name: Name": "氏名",
  "site/src/views/households_step.Say.help: Help needed": "必要な支援",
  "site/src/views/households_step.Say.needs_help: Needs help": "要支援",
  "site/src/views/rounds_step.Say.help: Extra minutes for help": "要支援世帯への加算",
  "site/src/views/households_step.Say.roster_lines: Lines": "行",
  "site/src/views/households_step.Say.printed: Printed with the address": "住所のほかに印刷する項目",
  "site/src/views/households_step.Say.nothing: Nothing": "なし",
  "site/src/views/master_list.Say.master_list: Master list": "本部用一覧",
  "site/src/views/master_list.Say.tally: {total, plural, one {# household} other {# households}}: {walked} on rounds, and {unclear} on the unclear address list": "全{total}世帯（巡回 {walked}世帯、住所不明 {unclear}世帯）",
  "site/src/views/rounds_step.Say.tally: {walked} on rounds + {unclear} unclear = {total, plural, one {# household} other {# households}}": "巡回 {walked} ＋ 住所不明 {unclear} ＝ 全{total}世帯",
  "site/src/views/master_list.Say.kept_by: Kept by": "記録係",
  "site/src/views/master_list.Say.stretch: Stretch": "範囲",
  "site/src/views/master_list.Say.left: Left": "出発",
  "site/src/views/master_list.Say.back: Back": "帰着",
  "site/src/views/master_list.Say.unclear_list: Unclear addresses": "住所不明リスト",
  "site/src/views/master_list.Say.unclear_count: {count, plural, one {# household is} other {# households are}} on no round": "どのコースにも入っていない世帯：{count}",
  "site/src/views/master_list.Say.unclear_advice: Nobody has been sent to these. Ask the secretary, who can look each one up by its line in the roster.": "これらの世帯には担当者がいません。名簿の行番号をもとに、事務局へ確認してください。",
  "site/src/views/master_list.Say.known: What’s known of the address": "わかっている住所",
  "site/src/views/paper_parts.Say.safety_check: Safety check": "安否確認",
  "site/src/views/paper_parts.Say.people: {count, plural, one {# person} other {# people}}": "{count}人",
  "site/src/views/paper_parts.Say.needs_help: Needs help": "要支援",
  "site/src/views/paper_parts.Say.safe: Safe": "無事",
  "site/src/views/paper_parts.Say.needs_rescue: Needs rescue": "要救助",
  "site/src/views/paper_parts.Say.no_answer: No answer": "応答なし",
  "site/src/views/paper_parts.Say.span: {first} to {last}": "{first} ～ {last}",
  "site/src/views/paper_parts.Say.leader: Leader": "班長",
  "site/src/views/paper_parts.Say.name: Name": "氏名",
  "site/src/views/paper_parts.Say.phone: Phone": "電話",
  "site/src/views/print_step.Say.neighborhood: Neighborhood": "自治会・町内会の名前",
  "site/src/views/print_step.Say.meeting_point: Meeting point": "集合場所",
  "site/src/views/print_step.Say.print: Print": "印刷",
  "site/src/views/print_step.Say.print_now: Print these": "印刷する",
  "site/src/views/print_step.Say.about: Use A4, on one side only. Every page has only what its households agreed to share. Print them now, since the power may be out when they’re needed.": "A4の片面に印刷してください。どのページにも、同意のある情報だけが載ります。災害時は停電のおそれがあるので、前もって印刷しておきましょう。",
  "site/src/views/print_step.Say.which: Papers": "印刷するもの",
  "site/src/views/print_step.Say.everything: Everything": "すべて",
  "site/src/views/print_step.Say.for_meeting_point: Only the meeting point’s": "本部用のみ",
  "site/src/views/print_step.Say.only_round: Only round {letter}": "{letter}コースのみ",
  "site/src/views/print_step.Say.check_names: Check these names": "次の名前を確認してください",
  "site/src/views/print_step.Say.about_names: These towns and buildings are printed for everyone, with or without consent. If any word here is private, take it out of the roster in step 1.": "これらの町名・建物名は、同意の有無にかかわらず全世帯について印刷されます。個人情報にあたる言葉があれば、手順1で名簿から消してください。",
  "site/src/views/print_step.Say.on_line: Line {line}": "{line}行目",
  "site/src/views/problems.Say.blank: There’s no address.": "住所がありません。",
  "site/src/views/problems.Say.missing_number: It needs a district, a block and a building number.": "丁目・番・号の三つが必要です。",
  "site/src/views/problems.Say.turned_into_date: A spreadsheet has turned it into a date, the way 1-2-3 becomes 2001/2/3.": "表計算ソフトで日付に変わっています（例：1-2-3 が 2001/2/3 に）。",
  "site/src/views/problems.Say.no_room: It has no room number, or has words that aren’t part of an address.": "部屋番号がないか、住所以外の言葉が入っています。",
  "site/src/views/problems.Say.name_in_address: The household’s name is in the address, where it would be printed without consent.": "住所に氏名が入っており、同意なしに印刷されてしまいます。",
  "site/src/views/problems.Say.unknown_town: The words before the numbers may not be a town. If they are, take out the space.": "番地の前の言葉が町名かどうかわかりません。町名なら空白を取ってください。",
  "site/src/views/problems.Say.untrusted_town: No other address names this town. If the household lives in the neighborhood, the town can be taken out.": "この町名は、ほかのどの住所にもありません。町内にお住まいの世帯なら、町名を消してかまいません。",
  "site/src/views/problems.Say.which_town: It could be in more than one town.": "どの町の住所か決められません。",
  "site/src/views/problems.Say.which_building: There’s more than one building at this number.": "この番地には建物が複数あります。",
  "site/src/views/roster_files.Say.open: Open a file": "ファイルを開く",
  "site/src/views/roster_files.Say.opened: {name} was opened.": "{name} を開きました。",
  "site/src/views/roster_files.Say.not_text: {name} isn’t a text or CSV file. Copy its cells and paste them here instead.": "{name} はテキストやCSVのファイルではありません。セルをコピーして貼り付けてください。",
  "site/src/views/roster_step.Say.roster: Roster": "名簿",
  "site/src/views/roster_step.Say.paste_here: Paste the roster here, from a spreadsheet or as lines with commas.": "表計算ソフトの表や、カンマ区切りの名簿をここに貼り付けてください。",
  "site/src/views/roster_step.Say.stays_here: It stays in this tab, and is sent nowhere. Save a copy to keep your corrections, and clear it if the computer is shared.": "名簿はこのタブの中だけで扱い、どこにも送信しません。修正を残すには控えを保存し、共用のパソコンでは最後に消去してください。",
  "site/src/views/roster_step.Say.is_sample: This is a sample, and everyone in it is invented. Clear it before you paste your own.": "これは見本で、人物はすべて架空です。ご自分の名簿を貼る前に消去してください。",
  "site/src/views/roster_step.Say.clear: Clear": "消去",
  "site/src/views/roster_step.Say.ask_clear: Clear the roster?": "名簿を消去しますか？",
  "site/src/views/roster_step.Say.corrections_go: Any corrections that you made here go with it.": "ここで行った修正も消えます。",
  "site/src/views/roster_step.Say.columns: Columns": "列の内容",
  "site/src/views/roster_step.Say.columns_from: Columns from line {line}": "{line}行目からの列の内容",
  "site/src/views/roster_step.Say.column: Column {number}": "{number}列目",
  "site/src/views/roster_step.Say.role_of: Column {number}, from line {line}": "{line}行目からの{number}列目",
  "site/src/views/roster_step.Say.only_objects: This column can only object. A no or an “only” here makes the whole row a no, and anything else is ignored.": "この列は不同意だけを読み取ります。「×」や「〜のみ」があれば行全体を不同意とし、それ以外は無視します。",
  "site/src/views/roster_step.Say.withdraws: This column is for withdrawals. A blank, なし, 無し or 無 leaves the row’s consent alone. Anything else, even a date, makes the whole row a no.": "この列は同意の撤回を読み取ります。空欄・「なし」・「無し」・「無」なら、その行の同意は変わりません。それ以外は、日付でも行全体を不同意とします。",
  "site/src/views/roster_step.Say.unread: This column isn’t read until you choose its role, since the remark in its heading may mean that it isn’t the household’s own.": "見出しのかっこ書きから、世帯自身の情報かどうか判断できません。列の内容を選ぶまで、この列は読み取りません。",
  "site/src/views/roster_step.Say.group_printed: The group is printed for everyone, like the address, with or without consent. Only its number is printed, and never the cell’s words.": "班は住所と同じく、同意の有無にかかわらず印刷します。印刷するのは番号だけで、欄に書かれた言葉は載せません。",
  "site/src/views/roster_step.Say.group_ignored: Only the leftmost Group column is read, so this one is ignored.": "班の列はいちばん左のものだけを読み取るため、この列は使いません。",
  "site/src/views/roster_step.Say.no_consent: No column records consent, so these households will be printed as addresses only.": "同意の列がないため、これらの世帯は住所だけを印刷します。",
  "site/src/views/roster_step.Say.role: {role, select, full_name {Name} address {Address} building {Building name} room {Room} people {People} phone {Phone} help {Help needed} consent {Consent} group {Group} other {Not used}}": "{role, select, full_name {氏名} address {住所} building {建物名} room {部屋番号} people {人数} phone {電話} help {要支援} consent {同意} group {班} other {使わない}}",
  "site/src/views/roster_step.Say.how_consent: How consent is read": "同意欄の読み方",
  "site/src/views/roster_step.Say.consent_all: Name, number of people, phone and help needed are printed.": "氏名・人数・電話・必要な支援を印刷します。",
  "site/src/views/roster_step.Say.consent_some: Only the details that are listed are printed.": "書かれた項目だけを印刷します。",
  "site/src/views/roster_step.Say.consent_none: Only the address is printed. The same goes for a blank, or anything that isn’t understood.": "住所だけを印刷します。空欄や、読み取れない場合も同じです。",
  "site/src/views/roster_step.Say.how_leader: How to mark a group’s leader": "班長の指定のしかた",
  "site/src/views/roster_step.Say.leader_mark: Put one of these words alone in a cell, in a column that’s “Not used”, such as one for notes. The row must give its group too. If a group has several, the first line leads.": "備考や役職など「使わない」になっている列に、このどれか一語だけを書いてください。同じ行に班の番号も必要です。一つの班に複数あるときは、最初の行を班長とします。",
  "site/src/views/roster_step.Say.leader_printed: While the rounds follow the groups, the leader’s name and phone are printed beside the group, if they’ve agreed to share them. What isn’t printed is left blank, to fill in by hand.": "コースを班に合わせているとき、班名の横に班長の氏名と電話を印刷します。同意がない項目は、手書き用の空欄になります。",
  "site/src/views/rounds_step.Say.teams: Teams": "チームの数",
  "site/src/views/rounds_step.Say.fewer: One team fewer": "チームを一つ減らす",
  "site/src/views/rounds_step.Say.more: One more team": "チームを一つ増やす",
  "site/src/views/rounds_step.Say.follow_groups: Follow the groups": "班に合わせる",
  "site/src/views/rounds_step.Say.groups: {count, plural, one {There’s # group.} other {There are # groups.}}": "班の数：{count}",
  "site/src/views/rounds_step.Say.visit: Minutes for each household": "1世帯あたりの時間",
  "site/src/views/rounds_step.Say.minutes: {count} min": "{count}分",
  "site/src/views/rounds_step.Say.kept_whole: Never split a": "途中で分けない単位",
  "site/src/views/rounds_step.Say.grain: {grain, select, door {Door} floor {Floor} building {Building} other {Block}}": "{grain, select, door {住戸} floor {階} building {建物} other {街区}}",
  "site/src/views/rounds_step.Say.spare: {count, plural, one {# team has} other {# teams have}} no round, because the walk can’t be split any finer.": "これ以上細かく分けられないため、{count}チームにはコースがありません。",
  "site/src/views/rounds_step.Say.needing_help: {count} needing help": "要支援 {count}",
  "site/src/views/rounds_step.Say.walk: The walk": "歩く順番",
  "site/src/views/rounds_step.Say.walk_help: Block by block, and up each building from its lowest floor. Each door shows its round.": "街区ごとに、集合住宅は下の階から回ります。各戸の文字はコースです。",
  "site/src/views/rounds_step.Say.no_walk: No address is clear yet, so there’s nothing to walk.": "読み取れた住所がまだないため、コースを作れません。",
  "site/src/views/welcome.Say.headline: After the quake, knock on every door.": "地震のあと、すべての玄関へ。",
  "site/src/views/welcome.Say.pitch: Paste your neighborhood’s roster, however it’s written. You get a fair round for each team, in walking order, on large sheets that show only what residents agreed to share.": "書き方がばらばらの名簿も、貼り付けるだけ。歩く順に並べて各チームへ公平に分け、同意のある情報だけを載せた大きな安否確認票にします。",
  "site/src/views/welcome.Say.try_sample: Try a sample neighborhood": "見本の名簿で試す",
  "document: Roster to Doorknock Sheets": "名簿から安否確認票",
  "text: This page changed before you could answer “{text}”": "「{text}」に答える前にページが変わりました",
  "text: Your changes couldn't be saved on this device.": "変更をこの端末に保存できませんでした。",
  "text: Enter the year in full.": "年は4桁で入力してください。",
  "text: A change wasn't kept, because its item has been closed, replaced or removed.": "対象が閉じられたか削除されたため、変更は保存されませんでした。",
  "text: Dismiss": "閉じる",
  "text: This isn't valid.": "入力が正しくありません。",
  "text: That could be two numbers. Write {whole} or {decimal}.": "二通りに読める数です。{whole} か {decimal} と入力してください。",
  "text: You typed {typed}, which this field would take for {value}.": "入力された {typed} は {value} として扱われます。",
  "text: This page has changed, and your text may not have been saved. You had typed: “{text}”": "ページが変わったため、入力が保存されていないかもしれません。入力内容：「{text}」",
  "text: Something went wrong.": "問題が起きました。",
  "text: Cancel": "キャンセル",
  "text: OK": "OK",
  "text: Notifications": "通知",
  "text: This page did not load fully.": "ページを最後まで読み込めませんでした。",
  "text: This browser is too old for this page, so parts of it may not work.": "ブラウザが古いため、一部が動かないことがあります。",
  "text: Reload": "再読み込み",
  "text: (what you haven't saved will be lost)": "（保存していない内容は失われます）"
}
