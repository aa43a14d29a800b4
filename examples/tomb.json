{
  "lintel": "M23-X1:R4-X8-Q1:[#D4-A40#]-R8-O29:[V30-Q3*X1]:N1 ! M17*(Y5:N35)-[#F35-D21:X1#]*Aa1-G17-[S34]-N35:Aa1",
  "sky": "Q3*[X1:N1]",
  "jamb": "M23-<-M17-Y5:[N35-/*Aa1->]-X8 ! //-[#S34#]-D21:X1"
}
