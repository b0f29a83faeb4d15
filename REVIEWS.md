# Reviews

## 2027-01-09, of fb30140

I drove the built page in Chromium, and saw everything below there, with the default settings. I tried
answers that look like headings, repeated and second headings, some 50 odd addresses, quoted cells, each of
README's limits but the fifth, corrections, Undo, reloading, opening a file twice, and the print styles.

The proved rules held. On 400 random rosters, the order, the details, the leaders and the longest round all
matched a model of my own. With 3,000 rows, no step took 2 s. I didn't try the Japanese page, or paper.

### Bugs, worst first

**1. A household is on no paper, and step 2 says "All clear".**

    氏名,住所,要支援,同意
    山田,1-1-1,,○
    佐藤,住所（調査中）,要支援,未回答
    林,1-1-3,車椅子,○

- Right: 3 households, with 佐藤 on the unclear list, since SPEC.md puts every household there or on a round.
  林 agreed, so the name and 車椅子 are printed. That's what happens with 住所（不明） on line 3.
- Seen: "2 rows" and "2 households". 佐藤, who needs help, is nowhere, and 林 is printed as a bare address.
  Step 1 shows "Columns from line 3", with no consent column, and nothing says that a household has gone.
- A remark can do it too. Under `氏名,住所,要支援,同意,備考`, the row `佐藤,1丁目5番,要支援,○,住所（要確認）` vanishes.
  The next, `林,1-1-3,車椅子,○,`, is then on no round, with "There's no address."

**2. A no under the very same name is ignored, if the roster has a column for the name's reading.**

    氏名,氏名（ふりがな）,住所,電話,要支援,同意
    林 花子,はやし はなこ,1-1-2,090-0000-0002,透析,○
    氏名,同意
    林 花子,×

- Right: only the address is printed. README.md says that a no holds back every row with the same name, and
  that a list with no addresses counts. That's what happens if the column is headed ふりがな.
- Seen: the papers have 林 花子 はやし はなこ, 090-0000-0002 and 透析. Step 3 lists nothing.
- It happens within one list too. Under `氏名（ふりがな）,氏名,住所,電話,要支援,同意`, the row `,林 花子,1-1-2,,,×`
  holds back nothing of `はやし はなこ,林 花子,1-1-2,090-0000-0002,透析,○`.

**3. An emergency contact is printed as part of the household, even one who said no.**

    氏名,住所,電話,同意,氏名（緊急連絡先）,電話（緊急連絡先）
    山田 太郎,1-1-1,,○,佐藤 花子,090-0000-0009
    佐藤 花子,1-1-3,090-0000-0009,×,,

- Right: 山田 太郎 at 1-1-1, and nothing of 佐藤 花子's anywhere. She doesn't live there, and she refused.
- Seen: 1-1-1 has the name "山田 太郎 佐藤 花子" and her phone. Step 3 lists nothing. If such a row is marked
  班長, the contact's name and phone are given as the leader's too.
- A contact's address is printed with no consent at all, and makes up a room. Under
  `氏名,住所,同意,住所（緊急連絡先）`, the row `林,1-1-2,×,横浜市港北区日吉2-3-4` should be the house 1-1-2. It's room 4
  of a building "横浜市港北区日吉2-3". A column headed 住所（旧） does the same.

**4. An address with no building number is sent to a door that it doesn't name.**

    氏名,住所,同意
    山田,1丁目2番 5階 501,○
    森,1丁目2番 21世紀ハイツ 101,○
    林,1-2-21-201,○

- Right: 山田 and 森 are unclear, as `1丁目2番 さくらハイツ 201` is, since README.md says that an address needs a
  building number. 林 is at 1-2-21 201.
- Seen: "All clear". 山田 is sought at "1-2-5 階 501", and 森 at "1-2-21 世紀ハイツ 101". 林's building is called
  世紀ハイツ too. `1丁目2番 5F 502` becomes "1-2-5 F 502". The only sign is the odd names in step 5's list.

**5. A care-of before a floor prints the host's name, against their no.**

    氏名,住所,同意
    田中,1-2-3,×
    山田,1-2-3 田中方 2階,×

- Right: line 3 is unclear, as it is with 様方. README.md says that a care-of anywhere but at the end makes an
  address unclear, and the page does take a plain 方 for one at the end.
- Seen: the papers have "1-2-3 田中方 2F". Step 5 lists 田中方 as a building.

**6. A quoted cell of two lines is torn apart if the row above leaves off its last cell.**

    氏名,住所,要支援,同意,備考
    山田,1-1-1,,○
    佐藤,1-1-2,"車椅子,杖
    夜間は一人",○,

- Right: 2 households, with 佐藤's name and needs printed, as they are once line 2 ends in a comma. 佐藤's row
  is whole, and README.md allows a row like 山田's.
- Seen: 3 households. 佐藤 is a bare address, and line 4 is on the unclear list. Step 3 blames line 3.

**7. A leader's phone is printed as words, in place of the number.**

    班,氏名,住所,電話,携帯,同意,備考
    1,山田,1-1-1,携帯と同一,090-0000-0001,○,班長

- Right: 090-0000-0001, as with 携帯と同じ. README.md says that a cell with no digit is passed over.
- Seen: "Leader 山田 携帯と同一". A cell なし（3月に解約） takes the number's place too, which README.md allows.

### For the owner to decide

These look deliberate, and README.md gives all but the last three. Each could hurt someone.

- **Two families with one surname and the same unclear address become one household.** Two rows for 佐藤 at
  `2-1-3 グリーンコート`, with different phones, get one line. Step 2 has one field for both, so correcting it
  to room 101 writes that into both rows, and nobody goes to the other's door. Step 3 shows them as repeats.
- **A no that slips is ignored** (limit 1). Under `氏名,住所,電話,同意,備考,同意（電話）`, the row
  `山田,1-1-1,090-0000-0001,○,×` prints the phone. Under `氏名,住所,電話,同意,備考`, the row `山田,1-1-1,確認中,OK`
  prints the name. Step 3 lists neither.
- **A no under another spelling or number holds nothing back** (limit 2), as for やまだ beside 山田 太郎, or
  1-1-12 typed for 1-1-2. Step 3 lists these only as a shared door or a repeated name.
- **A ○ for something else passes for consent** (limit 3), in a second list headed `会員名,自宅,会費`. And a row
  with ○ under both 同意 and 不同意 is printed.
- **Two rows from another town move the whole neighborhood there** (limit 4). With 大阪市梅田1-1-2 and
  大阪市梅田1-1-3, a plain 1-1-1 is printed as 大阪市梅田1-1-1, and step 2 says "All clear".
- **Private words in an address are printed despite a ×** (limit 4). That goes for `1-2-3 車椅子 201`, for
  `1-2-5 山田 201` on 山田 太郎's row, and for a local phone number: `1-2-4 TEL 25-1234` prints "TEL 25 1234".
- **2組 and 2班 are one group** (limit 6), and **a second leader's mark gets no warning** (limit 7).
- **Changing a column's role and changing it back loses its noes.** Set 同意（電話） to Consent in step 1, and
  then to Not used again. Its heading is now (不使用), so a row with × there and ○ under 同意 prints its phone.
- **Correcting a row with too many cells overwrites one of them.** Under `氏名,住所,同意,要支援`, correcting
  `山田, 太郎,1-1-5,○,杖` to 1-1-5 leaves `山田,1-1-5,1-1-5,○,杖`, so a saved copy has lost 太郎.
- **A UTF-8 file that's cut off inside a character opens without an error,** but with its headings unread.
  Clear addresses in plain digits still make sheets, with no names on them.
