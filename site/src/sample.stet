// An invented council. Its members, parties and business are all made up.

pub const roster_text = """
  Lin Mei-hua | Harbor Alliance
  Chen Kuan-yu | Harbor Alliance
  Huang Chih-wei | Harbor Alliance
  Tsai Ya-ting | Harbor Alliance
  Hsieh Wen-lung | Harbor Alliance | Xie Wenlong
  Panay Kacaw | Independent
  Kao Shu-chen | Independent
  Chen Li-fen | Green Terrace
  Hsu Chia-hao | Green Terrace | Xu Jiahao
  Chou Yi-chun | Green Terrace
  Wu Tsung-han | Hill Towns Union
  Chang Hui-ju | Hill Towns Union
  Yang Po-sheng | Hill Towns Union
  """

pub const minutes = """
  Yuelan County Council, ninth regular meeting (an invented sample)

  Speaker Kao Shu-chen presided without a vote. All members were present except Councilor Chou Yi-chun.

  Motion 1: Keep the harbor library open until nine
  Councilor Lin Mei-hua moved that the longer hours begin in March. Councilor Wu recalled that a similar proposal failed five to six last year. The motion passed nine to two, with Councilors Wu Tsung-han and Chang Hui-ju opposed.

  Councilor Chou arrived at 9:50.

  Motion 2: Move the night market to the old sugar depot
  Councilor Huang Chih-wei introduced the motion. Councilor Yang Po-sheng moved an amendment to keep twenty stalls on Temple Street. The amendment failed five to seven, with Councilors Yang, Wu, Chang, Xu Jiahao and Panay Kacaw in favor. Councilor Yang said the vendors had been ignored and walked out. The motion then passed eight to two, with Councilors Wu and Chang opposed.

  Motion 3: Raise the Egret Creek levee before typhoon season
  Councilor Chen Li-fen moved an amendment to spare the mangroves at the creek mouth. The amendment passed unanimously. On a roll call, the motion as amended was adopted.
  Ayes (7): Lin Mei-hua, Chen Kuan-yu, Huang Chih-wei, Tsai Ya-ting, Xie Wenlong, Panay Kacaw, Chen Li-fen.
  Noes (3): Hsu Chia-hao, Wu Tsung-han, Chang Hui-ju.
  Abstaining (1): Chou Yi-chun.

  At 11:15 Councilor Yang returned to the chamber. Councilor Tsai Ya-ting left at 11:20.

  Motion 4: Double the parking fee at the fish market
  Finance Director Huang answered questions. The motion passed nine to two, with Councilors Wu, Chang and Yang opposed.

  Motion 5: Run a weekend bus to the hill villages
  The motion was adopted 10–1. Councilor Tsai voted against.

  Motion 6: Thank the volunteer flood wardens
  It was approved without objection.

  The meeting was adjourned at 12:05.
  """
