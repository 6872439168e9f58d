$GPRMC,235100.00,A,5006.0000,N,00529.9996,W,0.0,160.0,070127,,,A*4F
$GNGGA,235100.00,5006.0002,N,00529.9992,W,1,09,1.0,3.1,M,51.0,M,,*6F
$HEHDT,160.8,T*20
$SDDPT,2.7,0.9*5B
$GPRMC,235110.00,A,5005.9995,N,00529.9999,W,0.1,160.0,070127,,,A*4F
$GNGGA,235110.00,5005.9996,N,00530.0002,W,1,09,1.0,3.1,M,51.0,M,,*61
$HEHDT,160.4,T*2C
$SDDPT,2.5,0.9*59
$GPRMC,235120.00,A,5006.0003,N,00529.9981,W,0.1,160.0,070127,,,A*49
$GNGGA,235120.00,5005.9991,N,00529.9998,W,1,09,1.0,3.1,M,51.0,M,,*6E
$HEHDT,158.8,T*2B
$SDDPT,2.4,0.9*58
$GPRMC,235130.00,A,5006.0007,N,00530.0002,W,0.2,160.0,070127,,,A*4C
$GNGGA,235130.00,5006.0002,N,00530.0002,W,1,09,1.0,3.1,M,51.0,M,,*6D
$HEHDT,157.7,T*2B
$SDDPT,2.4,0.9*58
$GPRMC,235140.00,A,5005.9997,N,00530.0000,W,0.0,160.0,070127,,,A*41
$GNGGA,235140.00,5006.0000,N,00529.9985,W,1,09,1.0,3.1,M,51.0,M,,*6F
$HEHDT,158.4,T*27
$SDDPT,2.4,0.9*58
$GPRMC,235150.00,A,5005.9999,N,00529.9991,W,0.1,160.0,070127,,,A*4F
$GNGGA,235150.00,5006.0008,N,00530.0011,W,1,09,1.0,3.1,M,51.0,M,,*63
$HEHDT,157.9,T*25
$SDDPT,2.5,0.9*59
$GPRMC,235200.00,A,5005.9995,N,00530.0005,W,5.0,170.0,070127,,,A*45
$GNGGA,235200.00,5006.0004,N,00529.9999,W,1,09,1.0,3.1,M,51.0,M,,*61
$HEHDT,169.5,T*24
$SDDPT,2.6,0.9*5A
$GPRMC,235210.00,A,5005.9865,N,00529.9964,W,5.1,170.0,070127,,,A*44
$GNGGA,235210.00,5005.9858,N,00529.9961,W,1,09,1.0,3.1,M,51.0,M,,*6C
$HEHDT,171.3,T*2B
$SDDPT,2.7,0.9*5B
$GPRMC,235220.00,A,5005.9724,N,00529.9922,W,4.9,170.0,070127,,,A*46
$GNGGA,235220.00,5005.9723,N,00529.9933,W,1,09,1.0,3.1,M,51.0,M,,*6B
$HEHDT,172.6,T*2D
$SDDPT,2.8,0.9*54
$GPRMC,235230.00,A,5005.9596,N,00529.9884,W,5.0,170.0,070127,,,A*49
$GNGGA,235230.00,5005.9594,N,00529.9885,W,1,09,1.0,3.1,M,51.0,M,,*68
$HEHDT,170.3,T*2A
$SDDPT,2.9,0.9*55
$GPRMC,235240.00,A,5005.9454,N,00529.9842,W,5.0,170.0,070127,,,A*4B
$GNGGA,235240.00,5005.9459,N,00529.9837,W,1,09,1.0,3.1,M,51.0,M,,*66
$HEHDT,170.8,T*21
$SDDPT,3.4,0.9*59
$GPRMC,235250.00,A,5005.9308,N,00529.9814,W,4.7,170.0,070127,,,A*41
$GNGGA,235250.00,5005.9321,N,00529.9811,W,1,09,1.0,3.1,M,51.0,M,,*6B
$HEHDT,173.4,T*2E
$SDDPT,3.3,0.9*5E
$GPRMC,235300.00,A,5005.9169,N,00529.9764,W,4.9,170.0,070127,,,A*46
$GNGGA,235300.00,5005.9173,N,00529.9776,W,1,09,1.0,3.1,M,51.0,M,,*64
$HEHDT,171.3,T*2B
$SDDPT,3.5,0.9*58
$GPRMC,235310.00,A,5005.9044,N,00529.9753,W,5.2,170.0,070127,,,A*47
$GNGGA,235310.00,5005.9043,N,00529.9736,W,1,09,1.0,3.1,M,51.0,M,,*63
$HEHDT,171.2,T*2A
$SDDPT,3.7,0.9*5A
$GPRMC,235320.00,A,5005.8908,N,00529.9707,W,5.0,170.0,070127,,,A*47
$GNGGA,235320.00,5005.8909,N,00529.9691,W,1,09,1.0,3.1,M,51.0,M,,*6A
$HEHDT,169.8,T*29
$SDDPT,3.9,0.9*54
$GPRMC,235330.00,A,5005.8772,N,00529.9657,W,5.0,170.0,070127,,,A*41
$GNGGA,235330.00,5005.8768,N,00529.9666,W,1,09,1.0,3.1,M,51.0,M,,*6A
$HEHDT,172.2,T*29
$SDDPT,4.1,0.9*5B
$GPRMC,235340.00,A,5005.8633,N,00529.9595,W,5.1,170.0,070127,,,A*4E
$GNGGA,235340.00,5005.8638,N,00529.9623,W,1,09,1.0,3.1,M,51.0,M,,*68
$HEHDT,168.0,T*20
$SDDPT,4.3,0.9*59
$GPRMC,235350.00,A,5005.8496,N,00529.9586,W,5.1,170.0,070127,,,A*40
$GNGGA,235350.00,5005.8502,N,00529.9585,W,1,09,1.0,3.1,M,51.0,M,,*6C
$HEHDT,170.0,T*29
$SDDPT,4.6,0.9*5C
$GPRMC,235400.00,A,5005.8363,N,00529.9558,W,5.1,170.0,070127,,,A*4C
$GNGGA,235400.00,5005.8361,N,00529.9549,W,1,09,1.0,3.1,M,51.0,M,,*6D
$HEHDT,171.4,T*2C
$SDDPT,4.6,0.9*5C
$GPRMC,235410.00,A,5005.8234,N,00529.9510,W,5.0,170.0,070127,,,A*43
$GNGGA,235410.00,5005.8229,N,00529.9516,W,1,09,1.0,3.1,M,51.0,M,,*6B
$HEHDT,172.0,T*2B
$SDDPT,4.7,0.9*5D
$GPRMC,235420.00,A,5005.8093,N,00529.9481,W,5.0,170.0,070127,,,A*46
$GNGGA,235420.00,5005.8078,N,00529.9478,W,1,09,1.0,3.1,M,51.0,M,,*67
$HEHDT,170.0,T*29
$SDDPT,5.0,0.9*5B
$GPRMC,235430.00,A,5005.7960,N,00529.9421,W,21.9,145.0,070127,,,A*7E
$GNGGA,235430.00,5005.7946,N,00529.9426,W,1,09,1.0,3.1,M,51.0,M,,*66
$HEHDT,145.9,T*26
$SDDPT,4.9,0.9*53
$GPRMC,235440.00,A,5005.7452,N,00529.8900,W,21.9,145.0,070127,,,A*7A
$GNGGA,235440.00,5005.7443,N,00529.8893,W,1,09,1.0,3.1,M,51.0,M,,*6A
$HEHDT,149.5,T*26
$SDDPT,5.8,0.9*53
$GPRMC,235450.00,A,5905.6949,N,00529.8323,W,22.0,145.0,070127,,,A*7C
$GNGGA,235450.00,5005.6948,N,00529.8346,W,1,09,1.0,3.1,M,51.0,M,,*6F
$HEHDT,145.8,T*27
$SDDPT,6.5,0.9*5D
$GPRMC,235500.00,A,5005.6457,N,00529.7801,W,22.1,145.0,070127,,,A*7F
$GNGGA,235500.00,5005.6450,N,00529.7805,W,1,09,1.0,3.1,M,51.0,M,,*6C
$HEHDT,143.1,T*28
$SDDPT,7.2,0.9*5B
$GPRMC,235510.00,A,5005.5936,N,00529.7252,W,22.0,145.0,070127,,,A*7A
$GNGGA,235510.00,5005.5949,N,00529.7253,W,1,09,1.0,3.1,M,51.0,M,,*62
$HEHDT,145.7,T*28
$SDDPT,7.9,0.9*50
$GPRMC,235520.00,A,5005.5452,N,00529.6720,W,22.1,145.0,070127,,,A*76
$GNGGA,235520.00,5005.5444,N,00529.6702,W,1,09,1.0,3.1,M,51.0,M,,*61
$HEHDT,144.1,T*2F
$SDDPT,8.7,0.9*51
$GPRMC,235530.00,A,5005.4944,N,00529.6149,W,21.9,145.0,070127,,,A*7E
$GNGGA,235530.00,5005.4942,N,00529.6158,W,1,09,1.0,3.1,M,51.0,M,,*63
$HEHDT,145.5,T*2A
$SDDPT,9.4,0.9*53
$GPRMC,235540.00,V,,,,,,,070127,,,N*7B
$GNGGA,235540.00,5005.4443,N,00529.5619,W,1,09,1.0,3.1,M,51.0,M,,*69
$HEHDT,146.8,T*24
$SDDPT,10.1,0.9*6E
$GPRMC,235550.00,V,,,,,,,070127,,,N*7A
$GNGGA,235550.00,5005.3951,N,00529.5062,W,1,09,1.0,3.1,M,51.0,M,,*6B
$HEHDT,145.3,T*2C
$SDDPT,10.8,0.9*67
$GPRMC,235600.00,V,,,,,,,070127,,,N*7C
$GNGGA,235600.00,5005.3458,N,00529.4521,W,1,09,1.0,3.1,M,51.0,M,,*6A
$HEHDT,145.4,T*2B
$SDDPT,11.6,0.9*68
$GPRMC,235610.00,V,,,,,,,070127,,,N*7D
$GNGGA,235610.00,5005.2942,N,00529.3978,W,1,09,1.0,3.1,M,51.0,M,,*6B
$HEHDT,145.4,T*2B
$SDDPT,12.4,0.9*69
$GPRMC,235620.00,V,,,,,,,070127,,,N*7E
$GNGGA,235620.00,5005.2448,N,00529.3420,W,1,09,1.0,3.1,M,51.0,M,,*6F
$HEHDT,145.9,T*26
$SDDPT,13.2,0.9*6E
$GPRMC,235630.00,A,5005.1952,N,00529.2876,W,22.1,145.0,070127,,,A*75
$GNGGA,235630.00,5005.1942,N,00529.2899,W,1,09,1.0,3.1,M,51.0,M,,*65
$HEHDT,146.6,T*2A
$SDDPT,13.9,0.9*65
$GPRMC,235640.00,A,5005.1444,N,00529.2333,W,22.0,145.0,070127,,,A*73
$GNGGA,235640.00,5005.1443,N,00529.2322,W,1,09,1.0,3.1,M,51.0,M,,*65
$HEHDT,141.8,T*23
$SDDPT,14.8,0.9*63
$GPRMC,235650.00,A,5005.0952,N,00529.1776,W,22.0,145.0,070127,,,A*7F
$GNGGA,235650.00,5005.0949,N,00529.1799,W,1,09,1.0,3.1,M,51.0,M,,*65
$HEHDT,145.1,T*2E
$SDDPT,15.2,0.9*68
$GPRMC,235700.00,A,5005.0443,N,00529.1245,W,22.0,145.0,070127,,,A*73
$GNGGA,235700.00,5005.0443,N,00529.1235,W,1,09,1.0,3.1,M,51.0,M,,*65
$HEHDT,141.8,T*23
$SDDPT,16.2,0.9*6B
$GPRMC,235710.00,A,5004.9943,N,00529.0699,W,22.0,145.0,070127,,,A*73
$GNGGA,235710.00,5004.9956,N,00529.0708,W,1,09,1.0,3.1,M,51.0,M,,*6F
$HEHDT,147.7,T*2A
$SDDPT,17.1,0.9*69
$GPRMC,235720.00,A,5004.9445,N,00529.0158,W,21.9,145.0,070127,,,A*7B
$GNGGA,235720.00,5004.9441,N,00529.0136,W,1,09,1.0,3.1,M,51.0,M,,*6C
$HEHDT,140.7,T*2D
$SDDPT,17.7,0.9*6F
$GPRMC,235730.00,A,5004.8941,N,00528.9591,W,22.0,145.0,070127,,,A*71
$GNGGA,235730.00,5004.8938,N,00528.9611,W,1,09,1.0,3.1,M,51.0,M,,*65
$HEHDT,145.4,T*2B
$SDDPT,18.5,0.9*62
$GPRMC,235740.00,A,5004.8440,N,00528.9063,W,0.4,90.0,070127,,,A*7F
$GNGGA,235740.00,5004.8447,N,00528.9059,W,1,09,1.0,3.1,M,51.0,M,,*6D
$HEHDT,90.5,T*13
$SDDPT,19.1,0.9*67
$GPRMC,235750.00,A,5004.8449,N,00528.9048,W,0.3,90.0,070127,,,A*79
$GNGGA,235750.00,5004.8443,N,00528.9046,W,1,09,1.0,3.1,M,51.0,M,,*66
$HEHDT,89.4,T*1A
$SDDPT,19.0,0.9*66
$GPRMC,235800.00,A,5004.8452,N,00528.9021,W,0.5,90.0,070127,,,A*70
$GNGGA,235800.00,5004.8443,N,00528.9020,W,1,09,1.0,3.1,M,51.0,M,,*6C
$HEHDT,90.4,T*12
$SDDPT,19.2,0.9*64
$GPRMC,235810.00,A,5004.8454,N,00528.9014,W,0.5,90.0,070127,,,A*71
$GNGGA,235810.00,5004.8436,N,00528.9004,W,1,09,1.0,3.1,M,51.0,M,,*69
$HEHDT,89.7,T*19
$SDDPT,19.1,0.9*67
$GPRMC,235820.00,A,5004.8442,N,00528.9009,W,0.3,90.0,070127,,,A*7F
$GNGGA,235820.00,5004.8446,N,00528.9014,W,1,09,1.0,3.1,M,51.0,M,,*6C
$HEHDT,92.2,T*16
$SDDPT,19.3,0.9*65
$GPRMC,235830.00,A,5004.8441,N,00528.8987,W,0.3,90.0,070127,,,A*73
$GNGGA,235830.00,5004.8438,N,00528.8981,W,1,09,1.0,3.1,M,51.0,M,,*60
$HEHDT,94.3,T*11
$SDDPT,19.1,0.9*67
$GPRMC,235840.00,A,5004.8449,N,00528.8947,W,0.3,90.0,070127,,,A*70
$GNGGA,235840.00,5004.8443,N,00528.8951,W,1,09,1.0,3.1,M,51.0,M,,*66
$HEHDT,88.7,T*18
$SDDPT,19.4,0.9*62
$GPRMC,235850.00,A,5004.8456,N,00528.8940,W,0.3,90.0,070127,,,A*78
$GNGGA,235850.00,5004.8448,N,00528.8937,W,1,09,1.0,3.1,M,51.0,M,,*6C
$HEHDT,88.5,T*1A
$SDDPT,19.2,0.9*64
$GPRMC,235900.00,A,5004.8445,N,00528.8918,W,0.5,90.0,070127,,,A*75
$GNGGA,235900.00,5004.8442,N,00528.8933,W,1,09,1.0,3.1,M,51.0,M,,*66
$HEHDT,86.8,T*19
$SDDPT,19.4,0.9*62
$GPRMC,235910.00,A,5004.8443,N,00528.8909,W,0.6,90.0,070127,,,A*71
$GNGGA,235910.00,5004.8451,N,00528.8886,W,1,09,1.0,3.1,M,51.0,M,,*6A
$HEHDT,89.7,T*19
$SDDPT,19.2,0.9*64
$GPRMC,235920.00,A,5004.8442,N,00528.8882,W,0.4,90.0,070127,,,A*73
$GNGGA,235920.00,5004.8447,N,00528.8869,W,1,09,1.0,3.1,M,51.0,M,,*6F
$HEHDT,92.7,T*13
$SDDPT,19.2,0.9*64
$GPRMC,235930.00,A,5004.8447,N,00528.8865,W,0.3,90.0,070127,,,A*79
$GNGGA,235930.00,5004.8457,N,00528.8863,W,1,09,1.0,3.1,M,51.0,M,,*65
$HEHDT,93.0,T*15
$SDDPT,19.2,0.9*64
$GPRMC,235940.00,A,5004.8439,N,00528.8847,W,0.4,90.0,070127,,,A*70
$GNGGA,235940.00,5004.8442,N,00528.8854,W,1,09,1.0,3.1,M,51.0,M,,*62
$HEHDT,90.4,T*12
$SDDPT,19.3,0.9*65
$GPRMC,235950.00,A,5004.8444,N,00528.8832,W,0.7,90.0,070127,,,A*7A
$GNGGA,235950.00,5004.8451,N,00528.8840,W,1,09,1.0,3.1,M,51.0,M,,*64
$HEHDT,94.1,T*13
$SDDPT,19.2,0.9*64
$GPRMC,000000.00,A,5004.8436,N,00528.8830,W,0.2,90.0,080127,,,A*7F
$GNGGA,000000.00,5004.8451,N,00528.8828,W,1,09,1.0,3.1,M,51.0,M,,*62
$HEHDT,87.1,T*11
$SDDPT,19.2,0.9*64
$GPRMC,000010.00,A,5004.8444,N,00528.8812,W,0.3,90.0,080127,,,A*7A
$GNGGA,000010.00,5004.8445,N,00528.8796,W,1,09,1.0,3.1,M,51.0,M,,*6C
$HEHDT,88.1,T*1E
$SDDPT,19.4,0.9*62
$GPRMC,000020.00,A,5004.8446,N,00528.8779,W,0.3,90.0,080127,,,A*79
$GNGGA,000020.00,5004.8439,N,00528.8776,W,1,09,1.0,3.1,M,51.0,M,,*6A
$HEHDT,91.2,T*15
$SDDPT,19.2,0.9*64
$GPRMC,000030.00,A,5004.8441,N,00528.8761,W,0.6,90.0,080127,,,A*73
$GNGGA,000030.00,5004.8447,N,00528.8745,W,1,09,1.0,3.1,M,51.0,M,,*62
$HEHDT,90.6,T*10
$SDDPT,19.4,0.9*62
$GPRMC,000040.00,A,5004.8447,N,00528.8740,W,0.2,90.0,080127,,,A*75
$GNGGA,000040.00,5004.8446,N,00528.8739,W,1,09,1.0,3.1,M,51.0,M,,*6F
$HEHDT,86.8,T*19
$SDDPT,19.4,0.9*62
$GPRMC,000050.00,A,5004.8449,N,00528.8718,W,0.6,90.0,080127,,,A*73
$GNGGA,000050.00,5004.8445,N,00528.8715,W,1,09,1.0,3.1,M,51.0,M,,*63
$HEHDT,87.8,T*18
$SDDPT,19.2,0.9*64
$GPRMC,000100.00,A,5004.8452,N,00528.8709,W,0.3,90.0,080127,,,A*78
$GNGGA,000100.00,5004.8451,N,00528.8707,W,1,09,1.0,3.1,M,51.0,M,,*61
$HEHDT,91.5,T*12
$SDDPT,19.3,0.9*65
$GPRMC,000110.00,A,5004.8438,N,00528.8712,W,0.4,90.0,080127,,,A*78
$GNGGA,000110.00,5004.8444,N,00528.8702,W,1,09,1.0,3.1,M,51.0,M,,*61
$HEHDT,88.9,T*16
$SDDPT,19.4,0.9*62
$GPRMC,000120.00,A,5004.8439,N,00528.8686,W,0.6,90.0,080127,,,A*74
$GNGGA,000120.00,5004.8441,N,00528.8685,W,1,09,1.0,3.1,M,51.0,M,,*69
$HEHDT,92.1,T*15
$SDDPT,19.2,0.9*64
$GPRMC,000130.00,A,5004.8454,N,00528.8674,W,0.3,90.0,080127,,,A*76
$GNGGA,000130.00,5004.8438,N,00528.8671,W,1,09,1.0,3.1,M,51.0,M,,*6D
$HEHDT,88.5,T*1A
$SDDPT,19.5,0.9*63
$GPRMC,000140.00,A,5004.8444,N,00528.8634,W,3.1,270.0,080127,,,A*49
$GNGGA,000140.00,5004.8438,N,00528.8645,W,1,09,1.0,3.1,M,51.0,M,,*6D
$HEHDT,268.8,T*2B
$SDDPT,19.3,0.9*65
$GPRMC,000150.00,A,5004.8445,N,00528.8772,W,22.0,325.0,080127,,,A*79
$GNGGA,000150.00,5004.8433,N,00528.8777,W,1,09,1.0,3.1,M,51.0,M,,*67
$HEHDT,324.1,T*2B
$SDDPT,19.5,0.9*63
$GPRMC,000200.00,A,5004.8944,N,00528.9322,W,22.0,325.0,080127,,,A*73
$GNGGA,000200.00,5004.8949,N,00528.9331,W,1,09,1.0,3.1,M,51.0,M,,*66
$HEHDT,324.7,T*2D
$SDDPT,18.6,0.9*61
$GPRMC,000210.00,A,5004.9445,N,00528.9870,W,21.9,325.0,080127,,,A*79
$GNGGA,000210.00,5004.9446,N,00528.9879,W,1,09,1.0,3.1,M,51.0,M,,*63
$HEHDT,328.2,T*24
$SDDPT,17.8,0.9*60
$GPRMC,000220.00,A,5004.9936,N,00529.0416,W,22.1,325.0,080127,,,A*7C
$GNGGA,000220.00,5004.9944,N,00529.0415,W,1,09,1.0,3.1,M,51.0,M,,*61
$HEHDT,320.4,T*2A
$SDDPT,17.2,0.9*6A
$GPRMC,000230.00,A,5005.0446,N,00529.0976,W,22.0,325.0,080127,,,A*75
$GNGGA,000230.00,5005.0454,N,00529.0956,W,1,09,1.0,3.1,M,51.0,M,,*6E
$HEHDT,322.0,T*2C
$SDDPT,16.3,0.9*6A
$GPRMC,000240.00,A,5005.0947,N,00529.1488,W,22.0,325.0,080127,,,A*73
$GNGGA,000240.00,5005.0950,N,00529.1508,W,1,09,1.0,3.1,M,51.0,M,,*66
$HEHDT,325.1,T*2A
$SDDPT,15.5,0.9*6F
$GPRMC,000340.00,A,5005.3940,N,00529.4794,W,21.9,325.0,080127,,,A*77
$GNGGA,000340.00,5005.3954,N,00529.4783,W,1,09,1.0,3.1,M,51.0,M,,*64
$HEHDT,327.4,T*2D
$SDDPT,11.1,0.9*6F
$GPRMC,000350.00,A,5005.4449,N,00529.5333,W,22.2,325.0,080127,,,A*75
$GNGGA,000350.00,5005.4454,N,00529.5318,W,1,09,1.0,3.1,M,51.0,M,,*68
$HEHDT,330.0,T*2F
$SDDPT,10.4,0.9*6B
$GPRMC,000400.00,A,5005.4949,N,00529.5871,W,22.1,325.0,080127,,,A*74
$GNGGA,000400.00,5005.4960,N,00529.5883,W,1,09,1.0,3.1,M,51.0,M,,*69
$HEHDT,321.3,T*2C
$SDDPT,9.5,0.9*52
$GPRMC,000410.00,A,5005.5448,N,00529.6425,W,22.1,325.0,080127,,,A*76
$GNGGA,000410.00,5005.5452,N,00529.6421,W,1,09,1.0,3.1,M,51.0,M,,*62
$HEHDT,325.1,T*2A
$SDDPT,9.0,0.9*57
$GPRMC,000420.00,A,5005.5960,N,00529.6952,W,22.0,325.0,080127,,,A*7E
$GNGGA,000420.00,5005.5955,N,00529.6976,W,1,09,1.0,3.1,M,51.0,M,,*64
$HEHDT,321.3,T*2C
$SDDPT,8.2,0.9*54
$GPRMC,000430.00,A,5005.6454,N,00529.7507,W,22.1,325.0,080127,,,A*7A
$GNGGA,000430.00,5005.6458,N,00529.7510,W,1,09,1.0,3.1,M,51.0,M,,*6B
$HEHDT,325.6,T*2D
$SDDPT,7.4,0.9*5D
$GPRMC,000440.00,A,5005.6954,N,00529.8057,W,21.9,325.0,080127,,,A*74
$GNGGA,000440.00,5005.6963,N,00529.8065,W,1,09,1.0,3.1,M,51.0,M,,*61
$HEHDT,323.8,T*25
$SDDPT,6.6,0.9*5E
$GPRMC,000450.00,A,5005.7449,N,00529.8600,W,22.2,325.0,080127,,,A*79
$GNGGA,000450.00,5005.7457,N,00529.8609,W,1,09,1.0,3.1,M,51.0,M,,*67
$HEHDT,325.7,T*2C
$SDDPT,5.8,0.9*53
$GPRMC,000500.00,A,5005.7957,N,00529.9158,W,4.9,350.0,080127,,,A*49
$GNGGA,000500.00,5005.7941,N,00529.9146,W,1,09,1.0,3.1,M,51.0,M,,*64
$HEHDT,350.8,T*21
$SDDPT,5.2,0.9*59
$GPRMC,000510.00,A,5005.8091,N,00529.9198,W,5.0,350.0,080127,,,A*40
$GNGGA,000510.00,5005.8081,N,00529.9178,W,1,09,1.0,3.1,M,51.0,M,,*62
$HEHDT,351.8,T*20
$SDDPT,4.8,0.9*52
$GPRMC,000520.00,A,5005.8226,N,00529.9225,W,5.0,350.0,080127,,,A*48
$GNGGA,000520.00,5005.8227,N,00529.9231,W,1,09,1.0,3.1,M,51.0,M,,*61
$HEHDT,349.4,T*25
$SDDPT,4.7,0.9*5D
$GPRMC,000530.00,A,5005.8356,N,00529.9272,W,5.1,350.0,080127,,,A*4C
$GNGGA,000530.00,5005.8363,N,00529.9265,W,1,09,1.0,3.1,M,51.0,M,,*60
$HEHDT,346.7,T*29
$SDDPT,4.8,0.9*52
$GPRMC,000540.00,A,5005.8497,N,00529.9299,W,5.1,350.0,080127,,,A*44
$GNGGA,000540.00,5005.8506,N,00529.9303,W,1,09,1.0,3.1,M,51.0,M,,*63
$HEHDT,345.3,T*2E
$SDDPT,4.4,0.9*5E
$GPRMC,000550.00,A,5005.8633,N,00529.9343,W,5.1,350.0,080127,,,A*4F
$GNGGA,000550.00,5005.8631,N,00529.9336,W,1,09,1.0,3.1,M,51.0,M,,*63
$HEHDT,348.4,T*24
$SDDPT,4.3,0.9*59
$GPRMC,000600.00,A,5005.8766,N,00529.9369,W,5.0,350.0,080127,,,A*41
$GNGGA,000600.00,5005.8771,N,00529.9373,W,1,09,1.0,3.1,M,51.0,M,,*61
$HEHDT,346.8,T*26
$SDDPT,4.1,0.9*5B
$GPRMC,000610.00,A,5005.8908,N,00529.9417,W,5.1,350.0,080127,,,A*49
$GNGGA,000610.00,5005.8911,N,00529.9420,W,1,09,1.0,3.1,M,51.0,M,,*69
$HEHDT,352.4,T*2F
$SDDPT,3.9,0.9*54
$GPRMC,000620.00,A,5005.9046,N,00529.9441,W,4.9,350.0,080127,,,A*42
$GNGGA,000620.00,5005.9039,N,00529.9452,W,1,09,1.0,3.1,M,51.0,M,,*6D
$HEHDT,349.6,T*27
$SDDPT,3.6,0.9*5B
$GPRMC,000630.00,A,5005.9184,N,00529.9487,W,5.0,350.0,080127,,,A*4E
$GNGGA,000630.00,5005.9182,N,00529.9483,W,1,09,1.0,3.1,M,51.0,M,,*61
$HEHDT,348.4,T*24
$SDDPT,3.6,0.9*5B
$GPRMC,000640.00,A,5005.9314,N,00529.9530,W,4.9,350.0,080127,,,A*47
$GNGGA,000640.00,5005.9323,N,00529.9547,W,1,09,1.0,3.1,M,51.0,M,,*66
$HEHDT,348.6,T*26
$SDDPT,3.5,0.9*58
$GPRMC,000650.00,A,5005.9452,N,00529.9569,W,5.1,350.0,080127,,,A*46
$GNGGA,000650.00,5005.9448,N,00529.9566,W,1,09,1.0,3.1,M,51.0,M,,*6E
$HEHDT,350.9,T*20
$SDDPT,3.2,0.9*5F
$GPRMC,000700.00,A,5005.9587,N,00529.9601,W,5.1,350.0,080127,,,A*46
$GNGGA,000700.00,5005.9585,N,00529.9597,W,1,09,1.0,3.1,M,51.0,M,,*64
$HEHDT,349.9,T*28
$SDDPT,3.1,0.9*5C
$GPRMC,000710.00,A,5005.9720,N,00529.9624,W,5.1,350.0,080127,,,A*4F
$GNGGA,000710.00,5005.9728,N,00529.9642,W,1,09,1.0,3.1,M,51.0,M,,*6B
$HEHDT,353.3,T*29
$SDDPT,2.9,0.9*55
$GPRMC,000720.00,A,5005.9858,N,00529.9683,W,5.0,350.0,080127,,,A*40
$GNGGA,000720.00,5005.9865,N,00529.9693,W,1,09,1.0,3.1,M,51.0,M,,*62
$HEHDT,350.6,T*2F
$SDDPT,2.8,0.9*54
$GPRMC,000730.00,A,5006.0006,N,00529.9717,W,0.2,340.0,080127,,,A*42
$GNGGA,000730.00,5006.0011,N,00529.9719,W,1,09,1.0,3.1,M,51.0,M,,*61
$HEHDT,339.5,T*23
$SDDPT,2.8,0.9*54
$GPRMC,000740.00,A,5006.0007,N,00529.9714,W,0.1,340.0,080127,,,A*44
$GNGGA,000740.00,5005.9992,N,00529.9706,W,1,09,1.0,3.1,M,51.0,M,,*60
$HEHDT,340.9,T*21
$SDDPT,2.8,0.9*54
$GPRMC,000750.00,A,5006.0003,N,00529.9709,W,0.0,340.0,080127,,,A*4C
$GNGGA,000750.00,5006.0008,N,00529.9732,W,1,09,1.0,3.1,M,51.0,M,,*66
$HEHDT,340.6,T*2E
$SDDPT,2.7,0.9*5B
$GPRMC,000800.00,A,5006.0011,N,00529.9724,W,0.0,340.0,080127,,,A*4A
$GNGGA,000800.00,5006.0000,N,00529.9707,W,1,09,1.0,3.1,M,51.0,M,,*62
$HEHDT,340.0,T*28
$SDDPT,2.6,0.9*5A
$GPRMC,000810.00,A,5005.9999,N,00529.9704,W,0.1,340.0,080127,,,A*4B
$GNGGA,000810.00,5005.9996,N,00529.9725,W,1,09,1.0,3.1,M,51.0,M,,*6F
$HEHDT,337.5,T*2D
$SDDPT,2.7,0.9*5B
$GPRMC,000820.00,A,5005.9999,N,00529.9717,W,0.0,340.0,080127,,,A*4B
$GNGGA,000820.00,5006.0001,N,00529.9703,W,1,09,1.0,3.1,M,51.0,M,,*65
$HEHDT,342.1,T*2B
$SDDPT,2.7,0.9*5B
