// What the command prints for the headsets in main.tests. Each is at the default tolerance, unless
// its name gives another.

pub const wide = """
  Usable viewing radius: 1373.4 px (95.4° across), where red meets the panel's edge.
  The old inverse is within 0.05 px up to 544.5 px.

  Color  Entries  Table covers  Fold
  red        168     2738.6 px  none
  green      180     2846.1 px  none
  blue       204     3104.8 px  none

  The worst in each ring, in pixels:
  Out to  old error  new error  old fringe  new fringe
   137.3      0.000      0.037       0.000       0.036
   274.6      0.000      0.032       0.000       0.029
   412.0      0.004      0.027       0.002       0.021
   549.3      0.054      0.036       0.031       0.036
   686.7      0.473      0.037       0.242       0.036
   824.0      2.756      0.013       1.287       0.012
   961.3     11.665      0.014       5.013       0.013
  1098.7     38.021      0.014      14.983       0.013
  1236.0     99.349      0.013      35.370       0.012
  1373.4    214.107      0.013      66.987       0.012

  """

pub const wide_at_half_px = """
  Usable viewing radius: 1373.4 px (95.4° across), where red meets the panel's edge.
  The old inverse is within 0.5 px up to 690.1 px.

  Color  Entries  Table covers  Fold
  red         58     2738.6 px  none
  green       59     2846.1 px  none
  blue        60     3104.8 px  none

  The worst in each ring, in pixels:
  Out to  old error  new error  old fringe  new fringe
   137.3      0.000      0.362       0.000       0.109
   274.6      0.000      0.309       0.000       0.149
   412.0      0.004      0.365       0.002       0.300
   549.3      0.054      0.307       0.031       0.302
   686.7      0.473      0.182       0.242       0.160
   824.0      2.756      0.205       1.287       0.166
   961.3     11.665      0.215       5.013       0.209
  1098.7     38.021      0.216      14.983       0.213
  1236.0     99.349      0.213      35.370       0.188
  1373.4    214.107      0.205      66.987       0.186

  """

pub const folding = """
  Usable viewing radius: 1099.6 px (98.4° across), just short of the fold in blue.
  The old inverse is within 0.05 px up to 417.3 px.

  Color  Entries  Table covers  Fold
  red         93     1161.8 px  at panel radius 1052.7 px
  green       92     1144.8 px  at panel radius 1033.8 px
  blue        92     1122.1 px  at panel radius 1002.4 px

  The worst in each ring, in pixels:
  Out to  old error  new error  old fringe  new fringe
   109.9      0.000      0.033       0.000       0.013
   219.9      0.000      0.018       0.000       0.017
   329.8      0.008      0.023       0.004       0.022
   439.8      0.072      0.025       0.025       0.024
   549.8      0.309      0.025       0.078       0.024
   659.7      0.728      0.023       0.106       0.022
   769.7      0.917      0.036       0.099       0.033
   879.7      0.917      0.028       0.348       0.028
   989.6      0.402      0.035       0.346       0.034
  1099.6       lost      0.035        lost       0.033

  """

pub const folding_at_half_px = """
  Usable viewing radius: 1099.6 px (98.4° across), just short of the fold in blue.
  The old inverse is within 0.5 px up to 601.5 px.

  Color  Entries  Table covers  Fold
  red         29     1161.8 px  at panel radius 1052.7 px
  green       29     1144.8 px  at panel radius 1033.8 px
  blue        29     1122.1 px  at panel radius 1002.4 px

  The worst in each ring, in pixels:
  Out to  old error  new error  old fringe  new fringe
   109.9      0.000      0.156       0.000       0.018
   219.9      0.000      0.248       0.000       0.110
   329.8      0.008      0.374       0.004       0.165
   439.8      0.072      0.371       0.025       0.213
   549.8      0.309      0.369       0.078       0.258
   659.7      0.728      0.360       0.106       0.286
   769.7      0.917      0.230       0.099       0.201
   879.7      0.917      0.318       0.348       0.297
   989.6      0.402      0.324       0.346       0.322
  1099.6       lost      0.368        lost       0.361

  """

pub const shifted = """
  Usable viewing radius: 1322.6 px (93.2° across), where red meets the panel's edge.
  The old inverse is within 0.05 px up to 544.2 px.

  Color  Entries  Table covers  Fold
  red        186     2884.8 px  none
  green      197     3002.1 px  none
  blue       220     3285.2 px  none

  The worst in each ring, in pixels:
  Out to  old error  new error  old fringe  new fringe
   132.2      0.000      0.033       0.000       0.032
   264.5      0.000      0.037       0.000       0.031
   396.7      0.003      0.024       0.002       0.019
   529.0      0.038      0.034       0.022       0.032
   661.3      0.328      0.036       0.171       0.034
   793.5      1.921      0.037       0.914       0.035
   925.8      8.248      0.012       3.621       0.012
  1058.0     27.467      0.013      11.117       0.011
  1190.3     73.806      0.012      27.247       0.012
  1322.6    164.571      0.012      54.227       0.012

  """

pub const shifted_at_half_px = """
  Usable viewing radius: 1322.6 px (93.2° across), where red meets the panel's edge.
  The old inverse is within 0.5 px up to 690.4 px.

  Color  Entries  Table covers  Fold
  red         58     2884.8 px  none
  green       59     3002.1 px  none
  blue        60     3285.2 px  none

  The worst in each ring, in pixels:
  Out to  old error  new error  old fringe  new fringe
   132.2      0.000      0.320       0.000       0.094
   264.5      0.000      0.272       0.000       0.138
   396.7      0.003      0.323       0.002       0.272
   529.0      0.038      0.369       0.022       0.352
   661.3      0.328      0.165       0.171       0.144
   793.5      1.921      0.185       0.914       0.147
   925.8      8.248      0.197       3.621       0.183
  1058.0     27.467      0.199      11.117       0.198
  1190.3     73.806      0.198      27.247       0.187
  1322.6    164.571      0.192      54.227       0.168

  """

pub const barrel = """
  Usable viewing radius: 805.2 px (77.7° across), where blue meets the panel's edge.
  The old inverse is within 0.05 px up to 620.4 px.

  Color  Entries  Table covers  Fold
  red         93     1203.3 px  none
  green       99     1157.2 px  none
  blue       101     1067.5 px  at panel radius 1601.2 px

  The worst in each ring, in pixels:
  Out to  old error  new error  old fringe  new fringe
    80.5      0.000      0.019       0.000       0.003
   161.0      0.000      0.032       0.000       0.008
   241.5      0.000      0.037       0.000       0.037
   322.0      0.000      0.021       0.000       0.018
   402.6      0.001      0.028       0.001       0.027
   483.1      0.004      0.036       0.003       0.035
   563.6      0.019      0.036       0.013       0.035
   644.1      0.073      0.021       0.050       0.019
   724.7      0.246      0.021       0.173       0.020
   805.2      0.767      0.029       0.553       0.025

  """

pub const unbent = """
  Usable viewing radius: 594.0 px (73.2° across), where red meets the panel's edge.
  The old inverse is within 0.05 px up to 594.0 px.

  Color  Entries  Table covers  Fold
  red          3      990.0 px  none
  green        3     1000.0 px  none
  blue         3     1015.6 px  none

  The worst in each ring, in pixels:
  Out to  old error  new error  old fringe  new fringe
    59.4      0.000      0.000       0.000       0.000
   118.8      0.000      0.000       0.000       0.000
   178.2      0.000      0.000       0.000       0.000
   237.6      0.000      0.000       0.000       0.000
   297.0      0.000      0.000       0.000       0.000
   356.4      0.000      0.000       0.000       0.000
   415.7      0.000      0.000       0.000       0.000
   475.2      0.000      0.000       0.000       0.000
   534.6      0.000      0.000       0.000       0.000
   594.0      0.000      0.000       0.000       0.000

  """

pub const unbent_at_half_px = unbent.replace("within 0.05", "within 0.5")

pub const near_edge_at_1_px = """
  Usable viewing radius: 59.7 px (5.5° across), where red meets the panel's edge.
  The old inverse is within 1 px up to 59.7 px.

  Color  Entries  Table covers  Fold
  red         39     4047.8 px  none
  green       39     4047.8 px  none
  blue        39     4047.8 px  none

  The worst in each ring, in pixels:
  Out to  old error  new error  old fringe  new fringe
     5.9      0.000      0.003       0.000       0.000
    11.9      0.000      0.005       0.000       0.000
    17.9      0.000      0.007       0.000       0.000
    23.8      0.000      0.009       0.000       0.000
    29.8      0.000      0.010       0.000       0.000
    35.8      0.000      0.010       0.000       0.000
    41.8      0.000      0.010       0.000       0.000
    47.7      0.000      0.010       0.000       0.000
    53.7      0.000      0.008       0.000       0.000
    59.7      0.000      0.005       0.000       0.000

  """

pub const oblong_at_250_px = """
  Usable viewing radius: 420.0 px (90.0° across), where blue meets the panel's edge.
  The old inverse is within 250 px up to 420.0 px.

  Color  Entries  Table covers  Fold
  red          3     1300.0 px  none
  green        3     1625.0 px  none
  blue         3     1137.5 px  none

  The worst in each ring, in pixels:
  Out to  old error  new error  old fringe  new fringe
    42.0      0.000      0.000       0.000       0.000
    84.0      0.000      0.000       0.000       0.000
   126.0      0.000      0.000       0.000       0.000
   168.0      0.000      0.000       0.000       0.000
   210.0      0.000      0.000       0.000       0.000
   252.0      0.000      0.000       0.000       0.000
   294.0      0.000      0.000       0.000       0.000
   336.0      0.000      0.000       0.000       0.000
   378.0      0.000      0.000       0.000       0.000
   420.0      0.000      0.000       0.000       0.000

  """
