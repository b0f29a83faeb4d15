氏名,住所,人数,電話,要支援,同意,備考
佐藤 和夫,桜ヶ丘一丁目一番一号,2,090-0000-0101,なし,○,班長
鈴木 ハル,桜ヶ丘１－１－２,1,090-0000-0102,歩行に杖,○,
髙橋 誠,1-1-4,4,090-0000-0103,,○,
田中 美咲,1丁目1番5号 さくらハイツ201,3,090-0000-0104,乳児あり,○,
伊藤 健,１ー１ー５ ｻｸﾗﾊｲﾂ１０１,1,090-0000-0105,,氏名のみ,
渡邊 トメ,一丁目一番五号 さくらハイツ一〇二,1,090-0000-0106,耳が遠い,○,
Maria Santos,1-1-5-301,2,090-0000-0107,,yes,
山本 大輔,1-1-5 さくらハイツ202号室,2,090-0000-0108,,×,
中村 葵,桜が丘1-1-5 さくらハイツ302,1,090-0000-0109,,○,
小林 茂,東京都若葉市桜ヶ丘1-1-7,2,090-0000-0110,在宅酸素,×,家族の希望
加藤 由美,2丁目1番3号 グリーンコート401,3,090-0000-0111,,○,
吉田 勇,二丁目一番一号,2,090-0000-0112,,○,
山田 隆,1の2の1,5,090-0000-0113,,○,
山田 キヨ,同上,1,090-0000-0114,車椅子,○,二世帯
佐々木 翔,１丁目２番３号,3,090-0000-0115,,,未回答
山口 恵,1-2-10,2,090-0000-0116,,○,
松本 浩,一丁目二番六号,4,090-0000-0117,,氏名と電話のみ,
井上 節子,桜ヶ丘1丁目2番地の8,1,090-0000-0118,,○,
木村 拓,２－１－３ グリーンコート１０１,2,090-0000-0119,,○,
林 直子,2-1-3-102,1,090-0000-0120,視覚障害,氏名と支援のみ,
清水 亮,二丁目一番三号 グリーンコート二〇一,4,090-0000-0121,,○,
Nguyen Van An,2-1-3 グリーンコート202,3,090-0000-0122,やさしい日本語で,○,
斎藤 薫,2-1-3 グリーンコート 203号,2,090-0000-0123,,,
森 正人,2ー1ー3ー301,2,090-0000-0124,,○,
池田 舞,2-1-3 グリーンコート303,1,090-0000-0125,,×,
橋本 実,2-1-3（グリーンコート402）,2,090-0000-0126,,○,
阿部 幸子,2-1-3 グリーンコート103,1,090-0000-0127,,電話以外,
石川 豊,2-1-3 グリーンコート302,3,090-0000-0128,,○,
山崎 進,桜ヶ丘二丁目五番,2,090-0000-0129,,○,
中島 陽子,2-1-6,3,090-0000-0130,,○,
前田 清,一丁目三番二号,2,090-0000-0131,人工透析,○,
藤田 彩,1-3-4 第二梅荘101,1,090-0000-0132,,○,
小川 悟,１－３－４ 第２梅荘２０１,1,090-0000-0133,,氏名のみ,
後藤 千代,1丁目3番4号 第二梅荘102号,1,090-0000-0134,,○,
岡田 学,1-3-4-202,2,090-0000-0135,,,
長谷川 稔,一丁目三番十一号,3,090-0000-0136,,○,
村上 愛,1-3-9,4,090-0000-0137,,○,
近藤 武,2001/3/7,2,090-0000-0138,,○,
石井 光,二丁目二番一号,3,090-0000-0139,,○,
坂本 フミ,２丁目２番２号,1,090-0000-0140,認知症,,娘に確認中
遠藤 哲,2-2-5,2,090-0000-0141,,○,
青木 奈々,二の二の十二,4,090-0000-0142,,○,
藤井 修,2-2-8 西村様方,1,090-0000-0143,,○,
西村 敏子,2-2-8,2,090-0000-0144,,○,
福田 剛,2-1-3 グリーンコート,1,090-0000-0145,足が不自由,×,
太田 理恵,〒000-0000 桜ヶ丘2-3-1,3,090-0000-0146,,○,
三浦 昭,二丁目三番四号,2,090-0000-0147,寝たきりの家族,○,
岡本 涼,2-3-6 コーポ富士101,1,090-0000-0148,,○,
松田 久美,2-3-6 コーポ富士201,2,090-0000-0149,,○,
中川 聡,２－３－６－２０２,1,090-0000-0150,,×,
原田 信,2丁目3番10号,4,090-0000-0151,,○,
高橋誠,桜ヶ丘一丁目一番四号,4,090-0000-0152,,○,今年度の追加
渡辺 トメ,1-1-5-102,1,,,○,今年度の追加
山口　恵,１丁目２番１０号,2,090-0000-0116,,×,同意を撤回
森 正人,二丁目一番三号 グリーンコート三〇一,2,,,,今年度の追加
