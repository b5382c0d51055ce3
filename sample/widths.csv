font,letter,width
Sans,space,278
Sans,!,278
Sans,"""",355
Sans,#,556
Sans,$,556
Sans,%,889
Sans,&,667
Sans,',191
Sans,(,333
Sans,),333
Sans,*,389
Sans,+,584
Sans,",",278
Sans,-,333
Sans,.,278
Sans,/,278
Sans,0,556
Sans,1,556
Sans,2,556
Sans,3,556
Sans,4,556
Sans,5,556
Sans,6,556
Sans,7,556
Sans,8,556
Sans,9,556
Sans,:,278
Sans,;,278
Sans,<,584
Sans,=,584
Sans,>,584
Sans,?,556
Sans,@,1015
Sans,A,667
Sans,B,667
Sans,C,722
Sans,D,722
Sans,E,667
Sans,F,611
Sans,G,778
Sans,H,722
Sans,I,278
Sans,J,500
Sans,K,667
Sans,L,556
Sans,M,833
Sans,N,722
Sans,O,778
Sans,P,667
Sans,Q,778
Sans,R,722
Sans,S,667
Sans,T,611
Sans,U,722
Sans,V,667
Sans,W,944
Sans,X,667
Sans,Y,667
Sans,Z,611
Sans,[,278
Sans,\,278
Sans,],278
Sans,^,469
Sans,_,556
Sans,`,333
Sans,a,556
Sans,b,556
Sans,c,500
Sans,d,556
Sans,e,556
Sans,f,278
Sans,g,556
Sans,h,556
Sans,i,222
Sans,j,222
Sans,k,500
Sans,l,222
Sans,m,833
Sans,n,556
Sans,o,556
Sans,p,556
Sans,q,556
Sans,r,333
Sans,s,500
Sans,t,278
Sans,u,556
Sans,v,500
Sans,w,722
Sans,x,500
Sans,y,500
Sans,z,500
Sans,£,556
Sans,€,556
Sans,é,556
Sans,–,556
Sans,‘,222
Sans,’,222
Sans,“,333
Sans,”,333
Sans Bold,space,278
Sans Bold,!,333
Sans Bold,"""",474
Sans Bold,#,556
Sans Bold,$,556
Sans Bold,%,889
Sans Bold,&,722
Sans Bold,',238
Sans Bold,(,333
Sans Bold,),333
Sans Bold,*,389
Sans Bold,+,584
Sans Bold,",",278
Sans Bold,-,333
Sans Bold,.,278
Sans Bold,/,278
Sans Bold,0,556
Sans Bold,1,556
Sans Bold,2,556
Sans Bold,3,556
Sans Bold,4,556
Sans Bold,5,556
Sans Bold,6,556
Sans Bold,7,556
Sans Bold,8,556
Sans Bold,9,556
Sans Bold,:,333
Sans Bold,;,333
Sans Bold,<,584
Sans Bold,=,584
Sans Bold,>,584
Sans Bold,?,611
Sans Bold,@,975
Sans Bold,A,722
Sans Bold,B,722
Sans Bold,C,722
Sans Bold,D,722
Sans Bold,E,667
Sans Bold,F,611
Sans Bold,G,778
Sans Bold,H,722
Sans Bold,I,278
Sans Bold,J,556
Sans Bold,K,722
Sans Bold,L,611
Sans Bold,M,833
Sans Bold,N,722
Sans Bold,O,778
Sans Bold,P,667
Sans Bold,Q,778
Sans Bold,R,722
Sans Bold,S,667
Sans Bold,T,611
Sans Bold,U,722
Sans Bold,V,667
Sans Bold,W,944
Sans Bold,X,667
Sans Bold,Y,667
Sans Bold,Z,611
Sans Bold,[,333
Sans Bold,\,278
Sans Bold,],333
Sans Bold,^,584
Sans Bold,_,556
Sans Bold,`,333
Sans Bold,a,556
Sans Bold,b,611
Sans Bold,c,556
Sans Bold,d,611
Sans Bold,e,556
Sans Bold,f,333
Sans Bold,g,611
Sans Bold,h,611
Sans Bold,i,278
Sans Bold,j,278
Sans Bold,k,556
Sans Bold,l,278
Sans Bold,m,889
Sans Bold,n,611
Sans Bold,o,611
Sans Bold,p,611
Sans Bold,q,611
Sans Bold,r,389
Sans Bold,s,556
Sans Bold,t,333
Sans Bold,u,611
Sans Bold,v,556
Sans Bold,w,778
Sans Bold,x,556
Sans Bold,y,556
Sans Bold,z,500
Sans Bold,£,556
Sans Bold,€,556
Sans Bold,é,556
Sans Bold,–,556
Sans Bold,‘,278
Sans Bold,’,278
Sans Bold,“,500
Sans Bold,”,500
