{"id":"fc399b7a-aaa9-43d7-bc48-89a59f691aaf","place":"/changes/1/revise#change","path":"/changes/1/revise","key":"POWER[]","presets":[],"changes":[[["change","drops"],"{\"kind\":\"list\",\"isOptional\":false,\"names\":[],\"parts\":[{\"kind\":\"record\",\"isOptional\":false,\"names\":[\"title\",\"artist\"],\"parts\":[{\"kind\":\"text\",\"isOptional\":false,\"names\":[],\"parts\":[],\"rowKey\":null,\"hasPassword\":false},{\"kind\":\"text\",\"isOptional\":false,\"names\":[],\"parts\":[],\"rowKey\":null,\"hasPassword\":false}],\"rowKey\":null,\"hasPassword\":false}],\"rowKey\":null,\"hasPassword\":false}",[0,"","",null,false,[[0,"","",null,false,[[0,"P1","P1",null,false,[]],[0,"The Band","The Band",null,false,[]]]]]],[0,"","",null,false,[[0,"","",null,false,[[0,"P1","P1",null,false,[]],[0,"The Band","The Band",null,false,[]]]],[0,"","",null,false,[[0,"P2","P2",null,false,[]],[0,"The Band","The Band",null,false,[]]]]]]],[["others"],"{\"kind\":\"list\",\"isOptional\":false,\"names\":[],\"parts\":[{\"kind\":\"record\",\"isOptional\":false,\"names\":[\"category_id\",\"change\"],\"parts\":[{\"kind\":\"text\",\"isOptional\":false,\"names\":[],\"parts\":[],\"rowKey\":null,\"hasPassword\":false},{\"kind\":\"record\",\"isOptional\":false,\"names\":[\"adds\",\"drops\"],\"parts\":[{\"kind\":\"list\",\"isOptional\":false,\"names\":[],\"parts\":[{\"kind\":\"record\",\"isOptional\":false,\"names\":[\"title\",\"artist\"],\"parts\":[{\"kind\":\"text\",\"isOptional\":false,\"names\":[],\"parts\":[],\"rowKey\":null,\"hasPassword\":false},{\"kind\":\"text\",\"isOptional\":false,\"names\":[],\"parts\":[],\"rowKey\":null,\"hasPassword\":false}],\"rowKey\":null,\"hasPassword\":false}],\"rowKey\":null,\"hasPassword\":false},{\"kind\":\"list\",\"isOptional\":false,\"names\":[],\"parts\":[{\"kind\":\"record\",\"isOptional\":false,\"names\":[\"title\",\"artist\"],\"parts\":[{\"kind\":\"text\",\"isOptional\":false,\"names\":[],\"parts\":[],\"rowKey\":null,\"hasPassword\":false},{\"kind\":\"text\",\"isOptional\":false,\"names\":[],\"parts\":[],\"rowKey\":null,\"hasPassword\":false}],\"rowKey\":null,\"hasPassword\":false}],\"rowKey\":null,\"hasPassword\":false}],\"rowKey\":null,\"hasPassword\":false}],\"rowKey\":null,\"hasPassword\":false}],\"rowKey\":null,\"hasPassword\":false}",[0,"","",null,false,[[0,"","",null,false,[[0,"CURRENT","CURRENT",null,false,[]],[0,"","",null,false,[[0,"","",null,false,[[0,"","",null,false,[[0,"V","V",null,false,[]],[0,"The Band","The Band",null,false,[]]]]]],[0,"","",null,false,[[0,"","",null,false,[[0,"C1","C1",null,false,[]],[0,"The Band","The Band",null,false,[]]]]]]]]]]]],[0,"","",null,false,[[0,"","",null,false,[[0,"CURRENT","CURRENT",null,false,[]],[0,"","",null,false,[[0,"","",null,false,[[0,"","",null,false,[[0,"V","V",null,false,[]],[0,"The Band","The Band",null,false,[]]]],[0,"","",null,false,[[0,"Q","Q",null,false,[]],[0,"The Band","The Band",null,false,[]]]]]],[0,"","",null,false,[[0,"","",null,false,[[0,"C1","C1",null,false,[]],[0,"The Band","The Band",null,false,[]]]]]]]]]]]]],[["reason"],"{\"kind\":\"text\",\"isOptional\":false,\"names\":[],\"parts\":[],\"rowKey\":null,\"hasPassword\":false}",[0,"From the meeting","From the meeting",null,false,[]],[0,"Before the upgrade","Before the upgrade",null,false,[]]]],"fields":{"reason":[{"label":"Why this change?","text":"Before the upgrade"}]},"changedAt":1803978000432}
