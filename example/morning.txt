# A made-up morning: still air at dawn, and then a sea breeze from the west.
time Tue 05:00
0/0      0/0      0/0      0/0
250/0.8  0/0      0/0      0/0
time Tue 06:00
260/1.6  270/0.9  0/0      -
250/2.2  255/1.4  270/0.6  0/0
time Tue 07:00
265/3.1  270/2.4  285/1.5  300/0.7
250/3.6  255/3.0  270/2.1  280/1.3
time Tue 08:00
270/4.8  270/3.9  290/3.0  305/2.2
250/5.6  255/4.6  275/3.5  285/2.8
time Tue 09:00
270/7.0  265/5.8  285/4.6  305/3.4
255/7.8  255/6.7  275/5.3  290/4.2
time Tue 10:00
270/9.5  260/8.2  280/6.9  300/5.5
255/9.8  260/8.8  275/7.4  290/6.3
