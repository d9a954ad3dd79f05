960,76351,4071,16163 920,350810,13500,22084 1480,209811,20038,28945 1640,51313,4049,7316 1720,301415,7257,31339 2280,291270,5944,24653 1840,52795,4849,8763 800,149532,19717,32877 120,194057,15289,24546
1160,359223,8151,11975 760,282365,2029,8813 280,186129,2124,8380 40,254125,17685,23945 1600,290781,8348,39174 1400,289474,9959,20576 600,290057,5776,7149 320,68366,15912,20577 1320,115837,10489,14427
1440,218167,11001,36149 40,67532,20745,36717 1320,37181,8695,16046 960,339600,5459,6955 0,272044,14392,29041 2240,248590,3563,13090 1040,211023,10859,42244 1720,92749,6173,8917 800,267059,4658,9623 640,299376,5351,7480 1640,166344,10529,15467
200,240109,2316,8799 1520,129597,2844,13098 920,268419,6978,9913 2040,266722,10923,19332 520,258871,18659,30524 1480,25441,6238,8581 800,316719,7026,12185 1920,332579,8838,41151 240,200715,4636,7177 1880,110704,5040,6824 1640,6757,4769,9403
2240,354245,13161,48640 480,126795,5340,18393 1480,281090,8751,17659 2200,117574,5258,8767 1080,177516,14745,19358 2120,328445,22940,32591 320,218915,8409,14021 560,166841,10421,16131
600,92408,8013,30610 160,206343,6019,7784 2200,260738,4002,16514 1280,41131,7789,9640 1080,294721,1946,8368 760,327599,5565,8462 1880,86644,23244,45834 280,203044,4909,7092 2080,58304,5503,10851
960,172235,7527,27450 1280,95988,12460,15644 2120,53014,6335,21897 1440,262677,12244,15601 1560,2814,6001,9290 1600,41226,7267,14664 2080,295478,16963,35048 720,242445,5951,9379 200,120652,14549,24737 120,8864,14269,30203
1680,89800,5724,22152 880,235480,6503,11057 2120,316291,7746,27860 840,3737,6621,9108 1080,114540,9301,19217 1320,14755,9625,14385 2000,51089,8778,14360 1480,311608,2744,13510 2200,240906,18999,32303 720,28356,11690,16608
920,111995,9802,35134 1680,287918,18118,32738 1120,356068,4835,6758 1960,141717,4329,19842 520,36222,17187,35510 200,65095,14183,27967 1520,292911,27668,40645 640,284118,4189,7569 2120,156070,6222,8295 2320,132573,5701,9507
1480,220706,9013,31233 240,209739,15650,28279 1080,322441,2116,8037 2000,134974,1867,7213 1480,300366,14237,28729 760,15961,7485,13814 1000,217635,13686,27616 1480,32627,4629,6170 720,273516,6652,8733 2120,183985,6204,9272
1200,292110,3858,13819 2000,172638,6039,8871 1960,258596,9024,33203 2320,183341,12077,16881 1280,130392,3908,15442 400,4243,21828,37114 1400,20540,8307,10281 600,298002,7263,8988 360,146034,8845,15656 80,357048,16277,30038
360,313330,10946,13547 1120,123600,7754,30372 1840,72622,5285,10189 40,275207,3107,11270 1720,95373,15723,29018 1400,260595,15917,20584 1520,108739,6603,9867 1720,400,9142,12002 1280,155485,11232,17387 240,216520,13947,18310
2200,156742,7552,31669 1280,18375,20639,38090 1480,288697,14544,25741 2000,6172,13267,21703 600,195382,2598,10298 1800,65736,6250,10225 80,51541,23536,35173 2160,26887,19857,33110 760,227860,6174,10927
1560,296552,7185,28231 1400,173542,16575,28181 1040,125936,8937,31224 2120,32470,10065,44922 320,34031,18747,28509 720,275695,11925,15656 2080,117614,11766,14991 1120,36820,6389,8930
680,250719,10403,35859 1520,299963,21904,29200 2280,342223,11019,38850 1360,212769,8022,33023 440,58452,16170,30494 1000,312122,12175,16484 1400,67693,6692,8654 2240,83618,12725,18382 920,244728,11257,18073 2080,271913,10984,18315 1520,91795,4437,8553 640,296336,13804,17084
920,147080,6029,24243 240,313517,15620,22562 2360,329737,8169,31756 1960,89913,3870,7995 1080,205472,18841,30250 2120,166045,12260,20443 2160,324778,16096,24478 1520,86647,4553,9188 280,253725,1918,7926 120,186532,10231,17060
2160,53261,9260,32958 680,76776,5484,23548 2200,205688,7241,9652 1760,56005,6796,8659 520,248734,21151,35962 400,254191,9684,18669 1840,290724,13132,22776 1720,268600,6590,30680 400,219476,16557,21737 1600,140255,13708,20486
2040,309905,8810,30087 1440,19616,9349,13505 880,158139,10299,41554 1920,157883,4605,8877 240,131038,8804,14402 2240,106375,5120,8880 1920,48158,8972,11104 1000,254571,9992,12730 560,245751,9925,15094
880,324413,7568,27606 320,103709,8250,14308 840,175470,15453,21600 1400,2623,2259,8237 1560,41273,7625,12715 2320,78816,12115,17797 280,239895,6497,9231 240,338513,7952,16047 1680,97493,7335,35388
2320,112450,8745,10823 1800,318070,9902,34708 400,235708,4939,7381 2320,441,8698,29761 2320,176747,5263,7126 1440,63328,5098,17528 1280,6901,11136,14401 480,335047,11066,16257 520,291473,6665,9791
2000,139603,9804,41644 2080,50712,11914,18118 1720,217844,9508,34141 240,208296,6033,10678 2280,89677,5740,9956 2200,137870,2876,12118 360,260799,3988,8240 1640,118110,7160,9694 640,88088,29648,42826
2080,8373,8257,32342 1200,285522,8382,11908 1000,92395,7597,32323 1520,57035,5174,6593 1000,343389,5396,6678 2040,55189,6546,10318 520,273121,5834,7545 720,279445,3481,16869 1920,325013,16247,23083 1280,64465,7895,9912 1240,177075,12960,24440
2200,337234,8402,31984 440,239858,11398,15433 2360,142543,5161,7849 1880,250376,8636,37622 1760,34084,4266,8815 920,241333,13790,18969 600,236372,6145,25546 0,258700,9219,13317 2360,358172,21886,35139
1640,354704,4031,15389 960,460,5634,8881 1440,71128,4463,9447 800,164891,9367,38798 1080,248474,9285,15482 560,278487,12564,18149 2040,158206,4596,8483 1480,262483,11460,20284 2200,314869,19205,31418
1320,331922,2437,8905 1360,243525,5448,22285 200,147319,8411,11950 1600,286442,17543,34591 640,173703,4117,15694 2040,157810,5306,10229 280,239046,10534,18270 200,202142,23213,36589 1760,15309,7090,10416 1520,59799,3409,6428 240,3580,13609,24590
240,251235,2503,9231 1920,165261,2842,9665 2120,161926,5125,9071 1120,342388,3485,7376 1200,247476,8983,13661 1000,136402,8359,30063 1200,40540,4677,8820 2000,120164,4696,7831 1760,107572,16191,20938 200,266318,6991,10098
1960,277216,9863,34991 880,113260,8670,32820 2360,110841,5553,11474 1720,90758,10683,19303 0,188193,4751,6641 200,209297,5537,7270 720,246255,4994,8838 1760,247522,6320,38058 720,301245,6499,8532 120,5673,18542,25105 1360,61162,5831,8422
2080,126443,6129,22895 1680,178951,10429,14577 840,325006,4775,9415 1600,77142,6486,22644 1520,343086,14049,27703 400,326834,9343,12266 160,222240,1551,6950 1640,65749,4917,7893 2360,255725,10581,13095 2320,85754,13594,17579
960,57540,3885,12825 440,258174,4353,18638 80,66393,14739,20274 2120,188308,2201,9048 80,161536,8676,18365 1400,10443,5212,10048 200,227352,4976,6434 640,171325,11055,23400 1880,287804,19265,37140
2280,143019,4810,19785 2120,283931,3773,17934 2360,85685,16138,21513 2360,179340,3784,7136 1160,143285,13132,16253 880,17437,9226,11418 1120,355497,4733,6953 1400,319741,9603,18513
1760,303366,5830,23226 1960,34497,8141,11960 520,142886,5972,23010 560,249429,9180,16942 1600,338463,6968,14750 2040,85538,4227,8335 1120,62533,9001,12187 1080,8480,7232,10808
1920,232109,5395,22795 1600,5428,2367,9261 40,11002,15639,28862 720,219329,3758,14148 2240,84820,10949,16949 1400,300431,17256,27199 1240,340438,5805,9496 1960,105212,11021,21731 1160,47737,7195,9896
2040,320924,7737,30661 880,69570,4294,17553 1480,203743,7559,33384 1040,290955,7296,9030 840,301955,16448,27966 1640,40239,8615,16988 1840,43686,6046,9359 280,153055,9174,13710 2080,142075,5910,10907 0,254688,5435,11504
1800,55909,6764,8747 2040,128765,5544,19296 640,254767,4392,8660 2200,251514,7616,31791 2280,33725,23509,33958 1800,83170,4961,6716 600,234271,5841,8165 1600,140756,11813,15748 720,129729,14692,26548
640,268753,2126,7928 1760,119059,4017,17083 240,32704,21096,33869 1200,267550,14868,23871 1880,15187,3394,11829 880,169840,28010,34665 2360,287321,10182,14467 2120,119975,18207,34335 480,54019,18823,27652
1840,331656,7752,33908 1800,23708,2435,10372 1000,69498,3417,15227 1600,220784,17172,29783 1480,20649,8023,9929 1760,64205,7629,15394 2360,299934,13068,18567 80,38652,14867,18667 920,139741,20865,30651 1920,113226,9443,16713 360,247235,5059,6642
1880,141921,12551,47591 1480,223026,7949,30824 200,8515,14321,28238 880,339994,8051,29198 680,261288,4399,6933 2360,180081,6660,13132 2040,92300,6672,9971 200,187988,5337,6701 1800,60099,4385,8092
760,270549,2735,9930 400,141973,11617,24002 1000,253695,8048,29316 2280,259502,3958,16588 1240,227716,8199,16166 800,267667,14514,19055 960,78457,21648,34121 560,273171,16378,24476 2120,83035,7033,10159
600,343820,11886,14924 2000,153114,17321,22068 800,301680,5282,18484 1440,313952,7144,27248 960,168819,8603,32336 1200,226003,7225,14928 560,306853,6432,8574 2240,127284,4336,9179 520,355921,10562,19917 680,214460,7715,10784
1040,331060,7114,26957 2320,274736,3444,15214 1400,28873,4064,7048 1400,209364,17141,26067 1320,275283,6859,13525 1360,177615,15623,28833 560,174705,15553,30667
840,124572,9577,36241 680,342505,8861,11290 1920,118034,6403,28912 800,31572,15987,25200 160,200335,5828,7426 720,201980,11974,18874 400,217575,10976,18662 2320,219861,6220,8421 680,288678,6079,7633
2360,98966,9334,12638 1240,257470,17475,32953 2000,353333,10821,14651 480,296066,2326,8805 160,229101,5919,25259 840,60962,10789,18713 1760,110520,4192,19103 440,226472,16881,25227 1600,226858,14660,30290
1920,82273,6684,27532 1160,2720,5059,7560 520,142212,4010,13365 1560,265135,15034,19155 2280,268481,11732,20765 2280,246632,11443,14368 2200,161567,5401,6781 1680,85410,7272,12612 2360,208375,12175,21117 560,115518,14584,21067
840,300507,9536,36154 1080,265461,11126,17223 2120,25429,10224,41071 1240,31736,5920,8016 1920,221908,8431,14922 840,342752,7853,10309 1920,134421,6726,8446 2160,60528,9207,12869 640,111990,22310,28426
1800,295093,6767,26234 1040,261619,7197,27254 1840,213494,11146,38834 960,92454,15488,27986 1280,257802,9100,15782 720,35690,6707,13857 1160,159344,10712,21123 1520,83489,5236,8731
2200,124454,10631,18076 960,276663,7183,9576 1640,55829,9668,45220 440,259765,5066,6552 2000,319184,6895,27991 400,134511,15697,20607 960,84022,6976,25029
1000,189132,8889,30474 2200,359559,9748,40676 760,15011,12563,15548 1960,3254,14431,25542 1640,152326,13421,17355 200,220923,5489,7798 200,335710,13749,18050 2240,217967,2542,11243 1680,101937,6647,8726
1840,73240,6866,8497 2280,348998,7570,28646 2000,93378,13681,21565 200,163588,2654,9664 1040,276756,6868,10264 1160,275086,8059,12476 1880,43534,5968,9951 1160,313141,2028,8508 1560,51653,25059,34469
960,194682,8806,33536 1920,99732,5393,21080 960,358778,4993,8838 1120,228838,11543,16134 1920,83856,4780,7269 1600,148423,11230,14744 840,340586,3837,7235 1760,11617,12060,18340
1000,201799,8594,34496 440,230548,15438,32678 720,252638,4072,7357 2160,127490,8095,33179 440,142567,10506,15977 1000,351918,4780,6791 1400,22374,12129,25060 880,302289,5556,8026 360,301039,6909,12750
320,227642,17038,28409 1920,54471,7147,11474 680,305177,1907,7937 1600,245723,18357,28935 800,143211,18686,27451 1120,47360,3231,12510 1520,285986,2836,15062 1440,8808,12400,22406 1920,182750,9119,12956 480,228193,16165,22235
1280,122206,3867,16273 40,267658,3409,13136 560,260245,3520,6941 1280,44619,4764,9184 1400,228708,15463,28536 1960,16555,10641,21471 760,470,7337,13835 1320,340661,9733,15341 720,275261,10208,15801 1400,172452,6004,33789
280,143081,11338,14446 280,290262,10505,14925 1320,326938,5606,9001 2120,149667,3782,15182 2160,139161,6879,25658 920,264015,5695,8367 240,202447,5721,7511 1480,308487,4811,19140 280,313283,12731,16220 280,99615,31528,43367 840,157262,13398,26419
2240,342260,11438,42167 520,119152,4495,19137 1520,175699,14133,17491 1920,251052,10948,21106 160,114752,8821,16280 120,178391,4012,8492 2120,314142,19612,35438 800,2711,6407,10098 2040,99634,24462,37201
2040,108134,7788,29540 1720,212249,10921,18941 1840,52024,7578,9379 720,238912,7391,9416 2360,270488,6759,12213 1240,63617,2573,9368 1200,106662,17809,23380 200,204350,10012,16695 280,140845,7932,12279 1400,313296,3444,17041 2040,47319,10990,16145
280,61856,11641,22954 240,1864,18769,38780 1400,206562,14747,28431 920,81215,5774,26939 1640,328679,11288,14819 1480,12872,2035,8220 2080,150971,5794,7970 0,191022,4698,24425
2040,230211,10397,39952 520,61744,18182,28145 760,173004,11727,46742 600,328505,5062,10715 560,246000,10450,21591 1760,161570,11302,20003 2200,65121,7599,11163 1600,270417,5404,25711 40,292826,7349,13279 320,244662,9904,19985
640,313897,2179,8730 560,3470,9405,17356 2080,138604,3118,13006 2000,165751,5068,8451 160,222646,20790,33378 1480,89698,4483,9262 1480,257136,6254,32915 1400,26004,4725,7730 0,171210,5151,6467 1520,69230,3562,7188
800,171485,6104,23195 2280,256267,3465,14836 1760,56328,15019,19422 1400,296411,8603,16585 1720,41249,5378,8325 1920,189115,9676,11975 1960,96389,3781,6558 80,136069,5680,9657
1480,252639,21965,30701 560,269171,1934,7020 480,26700,18545,30337 400,258355,15980,22703 1560,89529,2303,9363 560,297092,2025,8309 1080,7977,6107,8536 560,258392,5487,7429 1680,157195,11398,15931
2320,314002,4373,18794 720,204236,7970,31580 1880,172507,9171,11685 760,331821,5049,9123 0,192869,18544,34223 1280,41415,4533,8022 2160,167624,7335,14141 160,259698,5477,11052 1440,287955,3003,13774 880,5793,7397,9288
1720,345506,4755,17807 720,100511,5520,22572 40,184475,19392,33634 1320,349117,4222,7323 1120,257552,7544,14875 600,250666,2426,10867 40,237270,5616,8541
760,28737,4949,21052 1800,250617,8933,34864 1880,295595,7928,31870 1120,194529,17767,30208 1720,159486,15932,26566 400,260646,12998,17065 240,86807,14400,26574 1440,123357,8238,13737 2160,69290,9422,11661 1720,90896,10901,13492 1160,62516,5810,11724
520,295614,2208,8957 1720,282392,5306,23633 2320,75858,10992,21191 1280,98136,3403,14051 160,316237,10202,17695 400,221987,9796,14150 1280,12758,7860,12858 1360,252407,19604,26544 1200,60867,4753,9820 960,239435,19900,26529
960,142057,7777,29087 280,122672,22092,30388 2080,249071,6897,27397 880,98606,16224,20672 280,228459,1114,6798 2240,341415,19919,30292 240,195383,5036,6818 1680,97402,7013,14845 1000,338592,10874,20963
680,75782,12949,48736 1520,292478,9953,18769 2280,173482,4489,19570 1040,1943,4676,8109 2360,235092,21441,45385 2240,47853,8604,33601 1640,358681,6853,9279 1280,31384,9855,20859 1440,321869,7938,13498
1520,258035,20926,32984 800,291867,1932,7240 840,108152,10628,42060 1800,359202,6674,14127 1560,49513,11965,17577 1720,36066,8798,37492 2000,95261,3916,6931 320,194597,7301,9585 1560,8692,4954,10486
880,241706,5182,18623 520,284659,1664,6451 1080,53507,12378,17027 2360,64367,20375,25960 1760,60523,5213,8863 200,226432,12350,22316 560,261512,5308,7301 80,348185,17097,26000 2200,190490,4609,9088
2040,309045,5661,21905 1280,23363,9199,11385 2080,14191,13147,16272 920,113885,6416,27164 2360,209783,4558,8595 880,279167,4375,7157 1080,330161,5360,8010 2000,103313,6402,10473 2280,91130,6645,10286 1640,150888,7220,14237
760,74027,8595,36708 2320,322009,7349,27058 1760,105898,11656,14426 1720,130109,6559,9022 240,359079,22784,31340 240,139397,15668,22632 360,281345,4015,8498 520,297678,24718,36940 560,161048,8683,14763 2240,41936,23028,30699
760,104501,10686,43607 2240,306027,7751,30550 120,114641,8017,14190 1080,308095,2274,9024 440,261615,9696,17520 80,222794,7274,15396 2320,149330,13908,20785 1080,329471,27505,39077
1680,3125,3309,12419 2240,178461,11144,18948 720,169723,5355,19120 840,211230,11791,21304 2080,128189,7774,14660 1280,359899,6522,8072 120,5929,17593,33176 1720,336506,11330,16366 1840,231951,6697,32002 640,278844,8340,11292 1040,57568,8100,14336
2200,330003,8721,32277 1000,118865,7936,31722 200,128739,12953,24426 280,211318,14781,24647 1480,36415,4384,6552 0,165671,4255,7689 1480,25855,20600,30785 1000,54780,8186,12904
760,308359,2474,9000 80,328854,12203,21599 320,121442,9108,19279 920,225235,7737,27649 800,262981,12168,20289 1320,9220,8493,10512 2320,68636,12459,22051
1920,133968,6955,24937 1440,40930,12321,15698 2000,319474,4997,21786 1800,164124,12440,15850 520,186745,8752,14594 1080,341841,6240,7835 1200,43818,6782,9635 1840,328842,29731,38447
1840,330684,6644,26598 1400,69595,2385,8817 160,199282,6505,8051 400,234651,4921,7230 160,30397,19158,37776 1120,170957,18773,37881 480,322280,7769,12026 1680,5335,6306,9263 2080,130580,8561,13494
1840,310587,11234,37976 1800,78306,3654,15760 1560,63078,21703,40927 2320,112945,7568,10931 600,236858,5905,10242 1040,63774,2888,12716 1680,287673,14404,26583 840,354525,5133,8903
