{"demand":[360,335,320,315,325,365,450,530,565,550,530,520,515,510,515,535,580,645,700,710,665,585,495,415],"supply":[480,480,480,480,480,480,480,480,480,490,510,560,580,580,560,450,400,400,400,400,430,470,470,470],"reservoir":{"stored":360,"releases":[0,0,0,0,0,0,0,20,40,20,0,0,0,0,0,0,30,60,50,20,0,0,0,0]},"terms":{"turn":60,"rest":120,"surge":30},"day":1,"is_protected":[false,false,false,true,false,true,false,false,false,true,false,false,false,false,false,false],"opening":[{"minutes_off":0,"is_off":false,"streak":240},{"minutes_off":0,"is_off":false,"streak":240},{"minutes_off":0,"is_off":false,"streak":240},{"minutes_off":0,"is_off":false,"streak":240},{"minutes_off":0,"is_off":false,"streak":240},{"minutes_off":0,"is_off":false,"streak":240},{"minutes_off":0,"is_off":false,"streak":240},{"minutes_off":0,"is_off":false,"streak":240},{"minutes_off":0,"is_off":false,"streak":240},{"minutes_off":0,"is_off":false,"streak":240},{"minutes_off":0,"is_off":false,"streak":240},{"minutes_off":0,"is_off":false,"streak":240},{"minutes_off":0,"is_off":false,"streak":240},{"minutes_off":0,"is_off":false,"streak":240},{"minutes_off":0,"is_off":false,"streak":240},{"minutes_off":0,"is_off":false,"streak":240}],"lock":{"kept":[{"terms":{"turn":120,"rest":120,"surge":30},"is_protected":[false,false,false,true,false,true,false,false,false,false,false,false,false,false,false,false]},{"terms":{"turn":120,"rest":120,"surge":30},"is_protected":[false,false,false,true,false,true,false,false,false,false,false,false,false,false,false,false]},{"terms":{"turn":120,"rest":120,"surge":30},"is_protected":[false,false,false,true,false,true,false,false,false,false,false,false,false,false,false,false]},{"terms":{"turn":120,"rest":120,"surge":30},"is_protected":[false,false,false,true,false,true,false,false,false,false,false,false,false,false,false,false]},{"terms":{"turn":120,"rest":120,"surge":30},"is_protected":[false,false,false,true,false,true,false,false,false,false,false,false,false,false,false,false]},{"terms":{"turn":120,"rest":120,"surge":30},"is_protected":[false,false,false,true,false,true,false,false,false,false,false,false,false,false,false,false]},{"terms":{"turn":120,"rest":120,"surge":30},"is_protected":[false,false,false,true,false,true,false,false,false,false,false,false,false,false,false,false]},{"terms":{"turn":120,"rest":120,"surge":30},"is_protected":[false,false,false,true,false,true,false,false,false,false,false,false,false,false,false,false]},{"terms":{"turn":120,"rest":120,"surge":30},"is_protected":[false,false,false,true,false,true,false,false,false,false,false,false,false,false,false,false]},{"terms":{"turn":120,"rest":120,"surge":30},"is_protected":[false,false,false,true,false,true,false,false,false,false,false,false,false,false,false,false]},{"terms":{"turn":120,"rest":120,"surge":30},"is_protected":[false,false,false,true,false,true,false,false,false,false,false,false,false,false,false,false]},{"terms":{"turn":120,"rest":120,"surge":30},"is_protected":[false,false,false,true,false,true,false,false,false,false,false,false,false,false,false,false]},{"terms":{"turn":120,"rest":120,"surge":30},"is_protected":[false,false,false,true,false,true,false,false,false,false,false,false,false,false,false,false]},{"terms":{"turn":120,"rest":120,"surge":30},"is_protected":[false,false,false,true,false,true,false,false,false,false,false,false,false,false,false,false]},{"terms":{"turn":60,"rest":120,"surge":30},"is_protected":[false,false,false,true,false,true,false,false,false,false,false,false,false,false,false,false]},{"terms":{"turn":60,"rest":120,"surge":30},"is_protected":[false,false,false,true,false,true,false,false,false,false,false,false,false,false,false,false]},{"terms":{"turn":60,"rest":120,"surge":30},"is_protected":[false,false,false,true,false,true,false,false,false,false,false,false,false,false,false,false]},{"terms":{"turn":60,"rest":120,"surge":30},"is_protected":[false,false,false,true,false,true,false,false,false,false,false,false,false,false,false,false]}],"told":[[false,false,false,false,false,false,false,false,false,false,false,false,false,false,true,true,true,true,false,false,false,false,false,false,false,false,false,false,false,false,false,false,false,false,true,true,false,false,false,false,true,true,false,false,false,false,false,false],[false,false,false,false,false,false,false,false,false,false,false,false,false,false,false,false,true,true,true,true,false,false,false,false,false,false,false,false,false,false,false,false,false,false,true,true,false,false,false,false,true,true,false,false,false,false,false,false],[false,false,false,false,false,false,false,false,false,false,false,false,false,false,false,false,false,false,true,true,true,false,false,false,false,false,false,false,false,false,false,false,false,false,true,true,false,false,false,false,true,true,false,false,false,false,false,false],[false,false,false,false,false,false,false,false,false,false,false,false,false,false,false,false,false,false,false,false,false,false,false,false,false,false,false,false,false,false,false,false,false,false,false,false,false,false,false,false,false,false,false,false,false,false,false,false],[false,false,false,false,false,false,false,false,false,false,false,false,false,false,false,false,false,false,false,false,true,true,false,false,false,false,false,false,false,false,false,false,false,false,true,true,false,false,false,false,true,true,false,false,false,false,false,false],[false,false,false,false,false,false,false,false,false,false,false,false,false,false,false,false,false,false,false,false,false,false,false,false,false,false,false,false,false,false,false,false,false,false,false,false,false,false,false,false,false,false,false,false,false,false,false,false],[false,false,false,false,false,false,false,false,false,false,false,false,false,false,false,false,false,false,false,false,false,false,false,false,false,false,false,false,false,false,true,true,false,false,false,false,true,true,false,false,false,false,true,true,false,false,false,false],[false,false,false,false,false,false,false,false,false,false,false,false,false,false,false,false,false,false,false,false,false,false,false,false,false,false,false,false,false,false,true,true,false,false,false,false,true,true,false,false,false,false,true,true,false,false,false,false],[false,false,false,false,false,false,false,false,false,false,false,false,false,false,false,false,false,false,false,false,false,false,false,false,false,false,false,false,false,false,true,true,false,false,false,false,true,true,false,false,false,false,true,true,false,false,false,false],[false,false,false,false,false,false,false,false,false,false,false,false,false,false,false,false,false,false,false,false,false,false,false,false,false,false,false,false,false,false,false,false,true,true,false,false,false,false,true,true,false,false,false,false,true,true,false,false],[false,false,false,false,false,false,false,false,false,false,false,false,false,false,false,false,false,false,false,false,false,false,false,false,false,false,false,false,false,false,false,false,true,true,false,false,false,false,true,true,false,false,false,false,true,true,false,false],[false,false,false,false,false,false,false,false,false,false,false,false,false,false,false,false,false,false,false,false,false,false,false,false,false,false,false,false,false,false,false,false,true,true,false,false,false,false,true,true,false,false,false,false,false,false,false,false],[false,false,false,false,false,false,false,false,false,false,false,false,false,false,false,false,false,false,false,false,false,false,false,false,false,false,false,false,false,false,false,false,true,true,false,false,false,false,true,true,false,false,false,false,false,false,false,false],[false,false,false,false,false,false,false,false,false,false,false,false,false,false,false,false,false,false,false,false,false,false,false,false,false,false,false,false,false,false,false,false,true,true,false,false,false,false,true,true,false,false,false,false,false,false,false,false],[false,false,false,false,false,false,false,false,false,false,false,false,false,false,false,false,false,false,false,false,false,false,false,false,false,false,false,false,false,false,false,false,false,false,true,true,false,false,false,false,true,true,false,false,false,false,false,false],[false,false,false,false,false,false,false,false,false,false,false,false,false,false,false,false,false,false,false,false,false,false,false,false,false,false,false,false,false,false,false,false,false,false,true,true,false,false,false,false,true,true,false,false,false,false,false,false]]}}