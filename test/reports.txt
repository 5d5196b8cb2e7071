$ sizes -n 8
Allowances (mm)
         bust  waist  hip  back
  tight    20     25   25    15
  loose    40     50   50    25

Size chart (body measurements, mm)
  size  bust  waist   hip  back  people  share
  1      846    681   939   405    2524   5.0%
  2      887    718   973   409    3703   7.4%
  3      919    752  1006   417    4554   9.1%
  4      952    788  1038   411    4801   9.6%
  5      986    818  1069   422    4489   8.9%
  6     1020    854  1093   415    3636   7.2%
  7     1047    888  1131   424    2710   5.4%
  8     1091    932  1162   422    1774   3.5%
Fitted: 28191 of 50000 people (56.3%)

One more size would fit another 1102 people (2.2%)
  size     bust  waist   hip  back
  after 3   937    769  1012   398

Still poorly served: 21809 people (median measurements, mm)
  against the closest size        bust  waist   hip  back  people  share
  shorter back                     951    781  1025   383    3067   6.1%
  smaller than the smallest size   793    619   879   398    2369   4.7%
  longer back                      949    780  1039   438    2152   4.3%
  smaller bust                     915    789  1040   413    1952   3.9%
  larger than the largest size    1148    989  1212   423    1900   3.8%
  narrower waist                   957    736  1040   412    1882   3.7%
  narrower hip                     964    794   993   408    1813   3.6%
  fuller bust                     1009    796  1049   411     824   1.6%
  fuller hip                       965    795  1098   415     622   1.2%
  fuller waist                     960    844  1035   410     582   1.1%
  63 other shapes                                            4646   9.2%
$ sizes -n 12 --lock 840,640,900,390 --lock 1000,820,1080,415
Allowances (mm)
         bust  waist  hip  back
  tight    20     25   25    15
  loose    40     50   50    25

Size chart (body measurements, mm)
  size      bust  waist   hip  back  people  share
  1 locked   840    640   900   390     837   1.6%
  2          854    686   950   412    2684   5.3%
  3          891    723   973   403    3069   6.1%
  4          910    740  1000   419    3609   7.2%
  5          939    771  1016   407    3880   7.7%
  6          952    789  1050   428    3265   6.5%
  7          975    809  1050   402    2855   5.7%
  8 locked  1000    820  1080   415    3534   7.0%
  9         1020    857  1098   425    3161   6.3%
  10        1047    888  1126   418    2545   5.0%
  11        1087    930  1156   424    1798   3.5%
  12        1135    979  1200   429     852   1.7%
Fitted: 32089 of 50000 people (64.1%)

One more size would fit another 764 people (1.5%)
  size     bust  waist   hip  back
  after 7   977    813  1073   438

Still poorly served: 17911 people (median measurements, mm)
  against the closest size        bust  waist   hip  back  people  share
  shorter back                     981    806  1052   385    2363   4.7%
  smaller bust                     902    779  1030   412    2342   4.6%
  narrower hip                     965    792   994   409    1888   3.7%
  narrower waist                   958    735  1041   414    1882   3.7%
  longer back                      966    787  1047   439    1665   3.3%
  smaller than the smallest size   769    598   859   396    1018   2.0%
  larger than the largest size    1186   1030  1248   425     731   1.4%
  fuller bust                     1002    798  1052   413     686   1.3%
  fuller waist                     945    819  1029   413     587   1.1%
  fuller hip                       955    799  1084   417     559   1.1%
  65 other shapes                                            4190   8.3%
$ sizes -n 3 --back 65535,65535
Allowances (mm)
         bust  waist  hip   back
  tight    20     25   25  65535
  loose    40     50   50  65535

Size chart (body measurements, mm)
  size  bust  waist   hip  back  people  share
  1      900    734   988   416    1498  12.4%
  2      949    784  1038   420    1826  15.2%
  3     1006    837  1082   423    1551  12.9%
Fitted: 4875 of 12000 people (40.6%)

One more size would fit another 956 people (7.9%)
  size     bust  waist   hip  back
  after 3  1046    889  1123   439

Still poorly served: 7125 people (median measurements, mm)
  against the closest size        bust  waist   hip  back  people  share
  larger than the largest size    1068    906  1139   418    2315  19.2%
  smaller than the smallest size   836    665   922   401    2019  16.8%
  narrower hip                     945    779   982   403     449   3.7%
  smaller bust                     937    799  1046   414     445   3.7%
  narrower waist                   949    730  1035   412     435   3.6%
  fuller bust                      987    791  1044   408     353   2.9%
  fuller waist                     980    864  1052   411     291   2.4%
  fuller hip                       965    792  1088   414     245   2.0%
  narrower waist, narrower hip     962    733   986   400     108   0.9%
  smaller bust, narrower waist     924    747  1069   418      93   0.7%
  16 other shapes                                             372   3.1%
$ sizes -n 3 --bust 9000,14000 --waist 9000,14000 --hip 9000,14000 --back 9000,14000
Allowances (mm)
          bust  waist    hip   back
  tight   9000   9000   9000   9000
  loose  14000  14000  14000  14000

Size chart (body measurements, mm)
  size   bust  waist    hip   back  people  share
  1     16930  22403  17782  42469     171   1.9%
  2     34559  53741  23490  23830     195   2.1%
  3     46330  54419  55412  19304     176   1.9%
Fitted: 542 of 9000 people (6.0%)

One more size would fit another 161 people (1.7%)
  size       bust  waist    hip   back
  before 1  13597  15597  16386  15486

Still poorly served: 8458 people (median measurements, mm)
  against the closest size                    bust  waist    hip   back  people  share
  narrower waist, longer back                42615  23044  52678  45198     458   5.0%
  longer back                                37381  50237  31164  52172     432   4.8%
  smaller bust, longer back                  13888  53340  49225  47492     429   4.7%
  narrower waist                             38549  20706  42004  19245     420   4.6%
  smaller bust, narrower waist               14867  24361  51778  17541     368   4.0%
  fuller bust, longer back                   52450  43095  18782  55253     341   3.7%
  fuller bust, narrower waist, longer back   58148  18645  42156  44659     327   3.6%
  smaller bust                               12671  50924  43645  18251     322   3.5%
  fuller bust, narrower waist, narrower hip  59595  20767  15455  19078     277   3.0%
  smaller bust, narrower waist, longer back  20764  25562  57443  39696     274   3.0%
  69 other shapes                                                          4810  53.4%
$ sizes -n 2 --bust 2,3 --waist 2,3 --hip 2,3 --back 2,3
Allowances (mm)
         bust  waist  hip  back
  tight     2      2    2     2
  loose     3      3    3     3

Size chart (body measurements, mm)
  size   bust  waist    hip   back  people  share
  1     65528  65529  65527  65531    4531   6.4%
  2     65531  65533  65533  65527    4503   6.4%
Fitted: 9034 of 70000 people (12.9%)

One more size would fit another 4458 people (6.3%)
  size      bust  waist    hip   back
  after 1  65531  65529  65533  65533

Still poorly served: 60966 people (median measurements, mm)
  against the closest size       bust  waist    hip   back  people  share
  longer back                   65530  65532  65532  65533    5394   7.7%
  narrower waist                65530  65526  65532  65527    5279   7.5%
  fuller bust                   65534  65530  65528  65530    3724   5.3%
  narrower hip                  65531  65533  65527  65526    3644   5.2%
  smaller bust                  65525  65532  65532  65527    3395   4.8%
  narrower waist, longer back   65531  65526  65533  65532    2875   4.1%
  smaller bust, narrower waist  65525  65527  65533  65526    2777   3.9%
  shorter back                  65527  65528  65526  65526    2569   3.6%
  fuller bust, longer back      65534  65531  65530  65534    2540   3.6%
  fuller bust, narrower waist   65534  65525  65530  65528    2407   3.4%
  50 other shapes                                            26362  37.6%
