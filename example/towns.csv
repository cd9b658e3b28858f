name,x,y,width,height
Ashby,265,122,74,17
Millton,515,282,89,17
Saltham,245,492,98,17
Holt,785,162,61,17
Thorn,695,512,74,17
