# A made-up forecast: a sea breeze, an eddy north of Millton, and still air around Thorn.
# Each point is the direction that the wind comes from, and its speed in m/s.
size 13 9
270/9.5  263/9.0  257/8.5  254/8.0  254/7.1  264/5.3  287/2.9  331/0.8  162/0.7  233/1.3  285/2.4  305/3.3  -
267/9.5  261/9.0  256/8.6  254/8.0  260/6.9  285/5.3  326/4.4  001/2.4  156/1.5  195/2.9  249/2.4  296/3.0  308/3.1
264/9.5  258/9.1  254/8.6  255/8.0  265/7.1  293/6.9  316/7.9  309/5.9  247/4.4  223/5.5  243/3.9  285/3.1  301/2.9
262/9.6  257/9.2  254/8.7  255/8.1  266/7.5  288/8.2  300/10.4 290/10.8 265/9.6  249/7.8  257/5.0  284/3.5  295/2.8
259/9.7  255/9.2  253/8.7  255/8.1  264/7.6  280/8.2  289/10.1 285/11.3 274/10.4 267/7.8  275/5.1  288/3.7  289/2.7
258/9.7  255/9.3  254/8.7  257/8.0  263/7.4  275/7.4  284/8.1  285/8.6  283/7.0  284/4.7  289/3.7  291/3.3  282/2.6
256/9.8  254/9.3  255/8.6  259/7.9  265/7.3  275/6.8  284/6.7  289/5.8  292/2.2  294/0.3  294/0.6  288/2.1  271/2.4
255/9.8  255/9.2  257/8.6  262/7.8  269/7.2  278/6.7  286/6.3  293/5.2  296/2.0  297/0.3  292/0.6  281/2.0  260/2.5
255/9.8  256/9.2  259/8.5  265/7.8  273/7.2  281/6.7  289/6.4  294/5.9  296/4.7  295/3.4  287/3.0  272/2.9  250/2.7
