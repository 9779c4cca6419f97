{"id":"12ce7f65-fc8d-4ebe-8ec5-425c1ac0b32b","place":"/categories/POWER/settings#slots","path":"/categories/POWER/settings","key":"POWER[]","presets":[],"changes":[[["ticks","hours"],"{\"kind\":\"list\",\"isOptional\":false,\"names\":[],\"parts\":[{\"kind\":\"number\",\"isOptional\":false,\"names\":[],\"parts\":[],\"rowKey\":null,\"hasPassword\":false}],\"rowKey\":null,\"hasPassword\":false}",[0,"","",null,false,[[0,"0","0",null,false,[]],[0,"1","1",null,false,[]],[0,"2","2",null,false,[]],[0,"3","3",null,false,[]],[0,"4","4",null,false,[]],[0,"5","5",null,false,[]],[0,"6","6",null,false,[]],[0,"7","7",null,false,[]],[0,"8","8",null,false,[]],[0,"9","9",null,false,[]],[0,"10","10",null,false,[]],[0,"11","11",null,false,[]],[0,"12","12",null,false,[]],[0,"13","13",null,false,[]],[0,"14","14",null,false,[]],[0,"15","15",null,false,[]],[0,"16","16",null,false,[]],[0,"17","17",null,false,[]],[0,"18","18",null,false,[]],[0,"19","19",null,false,[]],[0,"20","20",null,false,[]],[0,"21","21",null,false,[]],[0,"22","22",null,false,[]],[0,"23","23",null,false,[]]]],[0,"","",null,false,[[0,"0","0",null,false,[]],[0,"5","5",null,false,[]],[0,"6","6",null,false,[]],[0,"7","7",null,false,[]],[0,"8","8",null,false,[]],[0,"9","9",null,false,[]],[0,"10","10",null,false,[]],[0,"11","11",null,false,[]],[0,"12","12",null,false,[]],[0,"13","13",null,false,[]],[0,"14","14",null,false,[]],[0,"15","15",null,false,[]],[0,"16","16",null,false,[]],[0,"17","17",null,false,[]],[0,"18","18",null,false,[]],[0,"19","19",null,false,[]],[0,"20","20",null,false,[]],[0,"21","21",null,false,[]],[0,"22","22",null,false,[]],[0,"23","23",null,false,[]]]]],[["waiver"],"{\"kind\":\"text\",\"isOptional\":true,\"names\":[],\"parts\":[],\"rowKey\":null,\"hasPassword\":false}",[5,"","",null,false,[]],[1,"For a week","For a week",null,false,[]]]],"fields":{"waiver":[{"label":"Your waiver","text":"For a week"}],"-":[{"label":"","text":"You removed a row."}]},"changedAt":1803978000419}
