# Reviews

Since these reviews, bugs 1 to 3 of the first and 1 to 3 of the second have been mended, and so has the first's
gap about two families with one unclear address. So has the second's bug 4, but only under a heading with 撤回.
The rest are open.

## 2027-01-09, of fb30140

I drove the built page in Chromium, and saw everything below there, with the default settings. I tried
answers that look like headings, repeated and second headings, some 50 odd addresses, quoted cells, each of
README's limits but the fifth, corrections, Undo, reloading, opening a file twice, and the print styles.

The proved rules held. On 400 random rosters, the order, the details, the leaders and the longest round all
matched a model of my own. With 3,000 rows, no step took 2 s. I didn't try the Japanese page, or paper.

### Bugs, worst first

**1. A household is on no paper, and step 2 says "All clear".**

    氏名,住所,要支援,同意
    山田,1-1-1,,○
    佐藤,住所（調査中）,要支援,未回答
    林,1-1-3,車椅子,○

- Right: 3 households, with 佐藤 on the unclear list, since SPEC.md puts every household there or on a round.
  林 agreed, so the name and 車椅子 are printed. That's what happens with 住所（不明） on line 3.
- Seen: "2 rows" and "2 households". 佐藤, who needs help, is nowhere, and 林 is printed as a bare address.
  Step 1 shows "Columns from line 3", with no consent column, and nothing says that a household has gone.
- A remark can do it too. Under `氏名,住所,要支援,同意,備考`, the row `佐藤,1丁目5番,要支援,○,住所（要確認）` vanishes.
  The next, `林,1-1-3,車椅子,○,`, is then on no round, with "There's no address."

**2. A no under the very same name is ignored, if the roster has a column for the name's reading.**

    氏名,氏名（ふりがな）,住所,電話,要支援,同意
    林 花子,はやし はなこ,1-1-2,090-0000-0002,透析,○
    氏名,同意
    林 花子,×

- Right: only the address is printed. README.md says that a no holds back every row with the same name, and
  that a list with no addresses counts. That's what happens if the column is headed ふりがな.
- Seen: the papers have 林 花子 はやし はなこ, 090-0000-0002 and 透析. Step 3 lists nothing.
- It happens within one list too. Under `氏名（ふりがな）,氏名,住所,電話,要支援,同意`, the row `,林 花子,1-1-2,,,×`
  holds back nothing of `はやし はなこ,林 花子,1-1-2,090-0000-0002,透析,○`.

**3. An emergency contact is printed as part of the household, even one who said no.**

    氏名,住所,電話,同意,氏名（緊急連絡先）,電話（緊急連絡先）
    山田 太郎,1-1-1,,○,佐藤 花子,090-0000-0009
    佐藤 花子,1-1-3,090-0000-0009,×,,

- Right: 山田 太郎 at 1-1-1, and nothing of 佐藤 花子's anywhere. She doesn't live there, and she refused.
- Seen: 1-1-1 has the name "山田 太郎 佐藤 花子" and her phone. Step 3 lists nothing. If such a row is marked
  班長, the contact's name and phone are given as the leader's too.
- A contact's address is printed with no consent at all, and makes up a room. Under
  `氏名,住所,同意,住所（緊急連絡先）`, the row `林,1-1-2,×,横浜市港北区日吉2-3-4` should be the house 1-1-2. It's room 4
  of a building "横浜市港北区日吉2-3". A column headed 住所（旧） does the same.

**4. An address with no building number is sent to a door that it doesn't name.**

    氏名,住所,同意
    山田,1丁目2番 5階 501,○
    森,1丁目2番 21世紀ハイツ 101,○
    林,1-2-21-201,○

- Right: 山田 and 森 are unclear, as `1丁目2番 さくらハイツ 201` is, since README.md says that an address needs a
  building number. 林 is at 1-2-21 201.
- Seen: "All clear". 山田 is sought at "1-2-5 階 501", and 森 at "1-2-21 世紀ハイツ 101". 林's building is called
  世紀ハイツ too. `1丁目2番 5F 502` becomes "1-2-5 F 502". The only sign is the odd names in step 5's list.

**5. A care-of before a floor prints the host's name, against their no.**

    氏名,住所,同意
    田中,1-2-3,×
    山田,1-2-3 田中方 2階,×

- Right: line 3 is unclear, as it is with 様方. README.md says that a care-of anywhere but at the end makes an
  address unclear, and the page does take a plain 方 for one at the end.
- Seen: the papers have "1-2-3 田中方 2F". Step 5 lists 田中方 as a building.

**6. A quoted cell of two lines is torn apart if the row above leaves off its last cell.**

    氏名,住所,要支援,同意,備考
    山田,1-1-1,,○
    佐藤,1-1-2,"車椅子,杖
    夜間は一人",○,

- Right: 2 households, with 佐藤's name and needs printed, as they are once line 2 ends in a comma. 佐藤's row
  is whole, and README.md allows a row like 山田's.
- Seen: 3 households. 佐藤 is a bare address, and line 4 is on the unclear list. Step 3 blames line 3.

**7. A leader's phone is printed as words, in place of the number.**

    班,氏名,住所,電話,携帯,同意,備考
    1,山田,1-1-1,携帯と同一,090-0000-0001,○,班長

- Right: 090-0000-0001, as with 携帯と同じ. README.md says that a cell with no digit is passed over.
- Seen: "Leader 山田 携帯と同一". A cell なし（3月に解約） takes the number's place too, which README.md allows.

### For the owner to decide

These look deliberate, and README.md gives all but the last three. Each could hurt someone.

- **Two families with one surname and the same unclear address become one household.** Two rows for 佐藤 at
  `2-1-3 グリーンコート`, with different phones, get one line. Step 2 has one field for both, so correcting it
  to room 101 writes that into both rows, and nobody goes to the other's door. Step 3 shows them as repeats.
- **A no that slips is ignored** (limit 1). Under `氏名,住所,電話,同意,備考,同意（電話）`, the row
  `山田,1-1-1,090-0000-0001,○,×` prints the phone. Under `氏名,住所,電話,同意,備考`, the row `山田,1-1-1,確認中,OK`
  prints the name. Step 3 lists neither.
- **A no under another spelling or number holds nothing back** (limit 2), as for やまだ beside 山田 太郎, or
  1-1-12 typed for 1-1-2. Step 3 lists these only as a shared door or a repeated name.
- **A ○ for something else passes for consent** (limit 3), in a second list headed `会員名,自宅,会費`. And a row
  with ○ under both 同意 and 不同意 is printed.
- **Two rows from another town move the whole neighborhood there** (limit 4). With 大阪市梅田1-1-2 and
  大阪市梅田1-1-3, a plain 1-1-1 is printed as 大阪市梅田1-1-1, and step 2 says "All clear".
- **Private words in an address are printed despite a ×** (limit 4). That goes for `1-2-3 車椅子 201`, for
  `1-2-5 山田 201` on 山田 太郎's row, and for a local phone number: `1-2-4 TEL 25-1234` prints "TEL 25 1234".
- **2組 and 2班 are one group** (limit 6), and **a second leader's mark gets no warning** (limit 7).
- **Changing a column's role and changing it back loses its noes.** Set 同意（電話） to Consent in step 1, and
  then to Not used again. Its heading is now (不使用), so a row with × there and ○ under 同意 prints its phone.
- **Correcting a row with too many cells overwrites one of them.** Under `氏名,住所,同意,要支援`, correcting
  `山田, 太郎,1-1-5,○,杖` to 1-1-5 leaves `山田,1-1-5,1-1-5,○,杖`, so a saved copy has lost 太郎.
- **A UTF-8 file that's cut off inside a character opens without an error,** but with its headings unread.
  Clear addresses in plain digits still make sheets, with no names on them.

## 2027-01-09, of d6788a0

This looks where the review above didn't. The code hasn't changed since, so its bugs aren't repeated here.
I drove the built page in Chromium, and saw everything below there, with the default settings. I tried the
Japanese page, the browser's Back and Undo, the clipboard, typing with an input method, five encodings of a
file, guessed columns, more headings and addresses, and README's limit 5.

These held up. The sample's papers have the same doors and phones in both languages. A PDF of 35 households,
made in dark mode, breaks its pages well, and one of step 3 has only the notice. On random rosters with dittos
and quoted cells, 190 corrections and removals lost no other household and printed no new phone. With 1,000
rows, all unclear or all at one door, nothing took a second. I didn't try real paper, or see Japanese drawn,
for want of a font.

### Bugs, worst first

**1. After a change of language, Back brings up an old roster, which then overwrites the new one.**

    氏名,住所,電話,同意
    山田,1-1-1,090-0000-0001,○
    林,1丁目5番,090-0000-0002,○

Paste this, and click 日本語. Change 山田's ○ to ×, and correct 林 to 1-5-2 in step 2. Press the browser's Back.

- Right: the English page has both changes, as it does by the English link. README.md says that the tab keeps
  the roster and its corrections.
- Seen: the papers have 山田's name and phone, and 林 is unclear again, with no warning. Add a row there, and
  both changes are gone from the Japanese page too.
- Clear is undone in the same way. Clear the roster on the Japanese page, as step 1 advises for a shared
  computer, and whoever presses Back has all of it.

**2. A no under 電話（同意） or 要支援（同意） is ignored, and the detail is printed.**

    氏名,住所,要支援,要支援（同意）,同意
    山田,1-1-1,認知症,×,○
    林,1-1-2,,○,○

- Right: 認知症 is on no paper, since 山田 refused that, and README.md says that a yes in one column never
  overrules a no in another. 林 needs no help.
- Seen: "山田 Needs help 認知症", and "林 Needs help ○", with 7 extra minutes. Step 3 lists nothing.
- Under `氏名,住所,電話,同意,電話（同意）`, the row `山田,1-1-1,090-0000-0001,○,×` prints "090-0000-0001 / ×".
  With the heading 同意（電話） it prints only the address. A column headed 携帯（非公開） is printed too.

**3. A second list's headings are missed if one begins with a numeral, so a × is printed as a yes.**

    氏名,住所,電話,同意,備考
    山田,1-1-1,090-0000-0001,○,
    氏名,自宅,電話,一人暮らし,同意
    林,1-1-2,090-0000-0002,○,×

- Right: 林 is a bare address, as with 独居 in place of 一人暮らし. README.md says that a row is headings if it has
  氏名 with another heading that the page knows, and no address or phone. This one has three, so it isn't limit 3.
- Seen: 林's name and phone are printed. Line 3 is an unclear household, and step 3 mentions only that line.
- A list of withdrawals is lost in the same way. Below `氏名,住所,電話,同意` and `林 花子,1-1-2,090-0000-0002,○`,
  the lines `氏名,同意,2027年の確認日,備考` and `林 花子,×,1月5日,` hold nothing back. With 確認日 they do.

**4. A column of dates is guessed to be the address, which cancels a no or prints a date of birth.**

    氏名,住所,電話,同意
    林 花子,1-1-2,090-0000-0002,○
    氏名,撤回日,同意
    林 花子,27-1-5,×

- Right: only 1-1-2 is printed, as it is if the date is 2027/1/5. README.md says that a list with no addresses
  still counts for its objections.
- Seen: "All clear". Her name and phone are printed, and team B is sent to 27-1-5. Step 3 says only that one name
  has several addresses. Step 1 shows the column as Address, but its menu is disabled.
- Under `氏名,生年月日,自宅,同意`, the rows `山田,S20-4-1,1-1-1,×` and `林,S15-12-3,1-1-2,×` are "All clear" too.
  The sheets have the two dates of birth as doors, and neither home.

**5. Enter adds a tab in the roster's field, which shifts the next list's headings and loses its noes.**
Here → stands for a tab.

    役職→氏名→住所→電話→同意
    →林 花子→1-1-2→090-0000-0002→○

Paste that, press Enter, and paste this:

    氏名→同意
    林 花子→×

- Right: only 1-1-2 is printed, as it is if her 役職 cell isn't blank. Every row that was pasted is whole.
- Seen: line 3 begins with a tab that nobody typed, and her name and phone are printed. Step 3 lists line 4 as
  not understood, under the name "×". If the second list is headed `氏名→住所→電話→同意`, all of it is unclear.

**6. A circled number joins the number beside it, and sends a team to another door.**

    氏名,住所,同意
    山田,1-2-3①,○
    佐藤,1-2-3②,○

- Right: both are at 1-2-3, or else unclear. Neither row says 31 or 32.
- Seen: "All clear", and the sheets have 1-2-31 and 1-2-32. Nobody goes to 1-2-3, and steps 3 and 5 list nothing.
  `1-2-5 サンハイツ②201` becomes room 2201 of サンハイツ.

**7. A room with its floor after it becomes a building's name, and is printed on the neighbors' doors.**

    氏名,住所,同意
    山田,1-2-3 201号室（2階）,○
    佐藤,1-2-3-101,○

- Right: 佐藤 is at 1-2-3 101. 山田 is at 1-2-3 201, or else unclear.
- Seen: "All clear". 佐藤 is at "1-2-3 201号室 101", and 山田 at "1-2-3 201号室 2F". Step 5 lists 201号室.
- `1-2-3 さくらハイツ201（2階）` isn't combined with the same person's `1-2-3 さくらハイツ201`. It counts as a second
  building, so a neighbor's `1-2-3-301` is taken off the rounds.

**8. A row of tabs is cut at a comma, if a quoted word follows that.**

    氏名→住所→要支援→同意→備考
    山田→1-1-1→車椅子→○→犬,"ポチ"

- Right: 山田 is at 1-1-1, and needs help, as with `犬、"ポチ"`. The row has its five cells.
- Seen: no round, and a line on the unclear list with no address, name or need.

### For the owner to decide

README.md gives only the last two of these. Each could hurt someone.

- **A column headed 棟 or 住所2 isn't read, and there's no warning.** Under `氏名,住所,棟,部屋番号,電話,同意`, two
  families called 佐藤, in room 101 of 1号棟 and of 2号棟 at 1-2-3, become one household with both phones. Under
  `氏名,住所1,住所2,同意`, the buildings and rooms are left off. Step 1 does show each column as Not used.
- **Two lists side by side become one.** Under `氏名,住所,同意,氏名,住所,同意`, the row `山田,1-1-1,○,林,1-4-2,○` is
  "All clear", as one household at "1-1-1 1-4 2". Nobody goes to 1-4-2.
- **Opening a file replaces a corrected roster without asking,** even an empty file, though Clear asks. The
  toast's Undo lasts about 10 s, and the browser's doesn't bring the roster back.
- **The browser's Undo stops working** after a visit to another step, or a change of a column's role. After the
  latter, Undo twice and then Redo added the pasted roster again, on the end of the last row.
- **A cell of 13 lines is torn into rows.** One long 備考 made 12 unclear households, and its own lost its consent.
- **A short round gives away a need that was refused** (limit 5). Of ten houses that all say ×, the one that needs
  help gets sheet A to itself, while B, C and D have three each.
- **A no under `〃 花子` holds nothing back** for 山田 花子 at the same door, though the row above it is 山田 太郎
  (limit 2). Nor does one under `山田 花子（妻）` with an unclear address, and step 3 doesn't list that.
