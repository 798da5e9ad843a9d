start,end,word
0.52,0.86,miksi
0.90,1.34,muutit
1.38,1.92,saareen
2.80,2.98,no
3.06,3.44,tota
3.90,4.04,mä
4.08,4.30,oon
4.34,4.72,asunu
4.78,5.50,helsinkissä
5.76,6.10,niinku
6.13,6.70,kakskyt
6.70,6.94,viis
6.98,7.46,vuotta
8.20,8.52,kesä
8.52,9.10,mökillä
9.16,9.28,on
9.32,10.04,hiljaista
10.90,11.16,mä
11.20,11.78,kaipasin
11.84,12.36,merta
