start,end,speaker,word
1.20,1.35,Mara,I
1.37,1.70,Mara,never
1.72,2.13,Mara,thought
2.15,2.39,Mara,the
2.41,2.73,Mara,ferry
2.75,3.08,Mara,would
3.10,3.38,Mara,come
3.40,3.68,Mara,back
3.70,3.90,Mara,to
3.92,4.16,Mara,the
4.18,4.55,Mara,island
4.57,4.89,Mara,after
4.91,5.15,Mara,the
5.17,5.54,Mara,storm.
6.06,6.25,Owen,It
6.27,6.68,Owen,hasn't.
6.95,7.32,Owen,That's
7.34,7.58,Owen,the
7.60,7.88,Owen,mail
7.90,8.23,Owen,boat.
9.15,9.39,Mara,Are
9.41,9.65,Mara,you
9.67,9.99,Mara,sure?
10.09,10.46,Owen,Quite.
11.88,12.12,Mara,Dr.
12.14,12.46,Mara,Ellis
12.48,12.77,Mara,said
12.79,13.07,Mara,that
13.09,13.28,Mara,if
13.30,13.50,Mara,we
13.52,13.89,Mara,waited
13.91,14.10,Mara,by
14.12,14.36,Mara,the
14.38,14.75,Mara,harbor
14.77,15.05,Mara,wall
15.07,15.40,Mara,until
15.42,15.66,Mara,the
15.68,15.96,Mara,tide
15.98,16.39,Mara,"turned,"
16.41,16.86,Mara,somebody
16.88,17.21,Mara,would
17.23,17.51,Mara,come
17.53,17.77,Mara,for
17.79,17.99,Mara,us
18.01,18.24,Mara,and
18.26,18.59,Mara,bring
18.61,18.85,Mara,the
18.87,19.19,Mara,parts
19.21,19.45,Mara,for
19.47,19.71,Mara,the
19.73,20.27,Mara,generator.
20.59,20.83,Owen,Dr.
20.85,21.18,Owen,Ellis
21.20,21.48,Owen,says
21.50,21.65,Owen,a
21.67,21.91,Owen,lot
21.93,22.12,Owen,of
22.14,22.56,Owen,"things,"
22.78,23.02,Owen,and
23.04,23.32,Owen,most
23.34,23.53,Owen,of
23.55,23.84,Owen,them
23.86,24.14,Owen,turn
24.16,24.40,Owen,out
24.42,24.61,Owen,to
24.63,24.83,Owen,be
24.85,25.60,Owen,extraordinarily
25.62,26.21,Owen,optimistic.
28.83,29.15,Mara,Look!
29.47,29.88,Mara,There's
29.90,30.06,Mara,a
30.08,30.40,Mara,light
30.42,30.62,Mara,on
30.64,30.88,Mara,the
30.90,31.26,Mara,"water,"
31.28,31.57,Mara,just
31.59,31.87,Mara,past
31.89,32.13,Mara,the
32.15,32.51,Mara,second
32.53,32.86,Mara,buoy.
33.58,33.90,Owen,"Well,"
34.32,34.61,Owen,I'll
34.63,34.82,Owen,be
34.84,35.25,Owen,damned.
35.77,36.01,Owen,Get
36.03,36.27,Owen,the
36.29,36.57,Owen,lamp
36.59,36.87,Owen,from
36.89,37.13,Owen,the
37.15,37.44,Owen,shed
37.46,37.69,Owen,and
37.71,38.00,Owen,tell
38.02,38.30,Owen,your
38.32,38.73,Owen,brother
38.75,38.95,Owen,to
38.97,39.20,Owen,put
39.22,39.46,Owen,the
39.48,39.85,Owen,kettle
39.87,40.11,Owen,on.
40.28,40.56,Mara,He's
40.58,40.99,Mara,asleep.
41.13,41.42,Owen,Then
41.44,41.72,Owen,wake
41.74,41.98,Owen,him
42.00,42.24,Owen,up.
