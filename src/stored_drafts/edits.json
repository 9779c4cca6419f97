{"id":"86548200-b054-4e8a-94bd-868b22e2b4b0","place":"/changes/1/revise#edits","path":"/changes/1/revise","key":"1[]","presets":[],"changes":[[["edits","entered"],"{\"kind\":\"list\",\"isOptional\":false,\"names\":[],\"parts\":[{\"kind\":\"record\",\"isOptional\":false,\"names\":[\"category_id\",\"change\"],\"parts\":[{\"kind\":\"text\",\"isOptional\":false,\"names\":[],\"parts\":[],\"rowKey\":null,\"hasPassword\":false},{\"kind\":\"record\",\"isOptional\":false,\"names\":[\"adds\",\"drops\"],\"parts\":[{\"kind\":\"list\",\"isOptional\":false,\"names\":[],\"parts\":[{\"kind\":\"record\",\"isOptional\":false,\"names\":[\"title\",\"artist\"],\"parts\":[{\"kind\":\"text\",\"isOptional\":false,\"names\":[],\"parts\":[],\"rowKey\":null,\"hasPassword\":false},{\"kind\":\"text\",\"isOptional\":false,\"names\":[],\"parts\":[],\"rowKey\":null,\"hasPassword\":false}],\"rowKey\":null,\"hasPassword\":false}],\"rowKey\":null,\"hasPassword\":false},{\"kind\":\"list\",\"isOptional\":false,\"names\":[],\"parts\":[{\"kind\":\"record\",\"isOptional\":false,\"names\":[\"title\",\"artist\"],\"parts\":[{\"kind\":\"text\",\"isOptional\":false,\"names\":[],\"parts\":[],\"rowKey\":null,\"hasPassword\":false},{\"kind\":\"text\",\"isOptional\":false,\"names\":[],\"parts\":[],\"rowKey\":null,\"hasPassword\":false}],\"rowKey\":null,\"hasPassword\":false}],\"rowKey\":null,\"hasPassword\":false}],\"rowKey\":null,\"hasPassword\":false}],\"rowKey\":null,\"hasPassword\":false}],\"rowKey\":null,\"hasPassword\":false}",[0,"","",null,false,[]],[0,"","",null,false,[[0,"","",null,false,[[0,"POWER","POWER",null,false,[]],[0,"","",null,false,[[0,"","",null,false,[[0,"","",null,false,[[0,"Q","Q",null,false,[]],[0,"The Band","The Band",null,false,[]]]]]],[0,"","",null,false,[[0,"","",null,false,[[0,"P2","P2",null,false,[]],[0,"The Band","The Band",null,false,[]]]]]]]]]]]]],[["edits","undone"],"{\"kind\":\"list\",\"isOptional\":false,\"names\":[],\"parts\":[{\"kind\":\"record\",\"isOptional\":false,\"names\":[\"category_id\",\"change\"],\"parts\":[{\"kind\":\"text\",\"isOptional\":false,\"names\":[],\"parts\":[],\"rowKey\":null,\"hasPassword\":false},{\"kind\":\"record\",\"isOptional\":false,\"names\":[\"adds\",\"drops\"],\"parts\":[{\"kind\":\"list\",\"isOptional\":false,\"names\":[],\"parts\":[{\"kind\":\"record\",\"isOptional\":false,\"names\":[\"title\",\"artist\"],\"parts\":[{\"kind\":\"text\",\"isOptional\":false,\"names\":[],\"parts\":[],\"rowKey\":null,\"hasPassword\":false},{\"kind\":\"text\",\"isOptional\":false,\"names\":[],\"parts\":[],\"rowKey\":null,\"hasPassword\":false}],\"rowKey\":null,\"hasPassword\":false}],\"rowKey\":null,\"hasPassword\":false},{\"kind\":\"list\",\"isOptional\":false,\"names\":[],\"parts\":[{\"kind\":\"record\",\"isOptional\":false,\"names\":[\"title\",\"artist\"],\"parts\":[{\"kind\":\"text\",\"isOptional\":false,\"names\":[],\"parts\":[],\"rowKey\":null,\"hasPassword\":false},{\"kind\":\"text\",\"isOptional\":false,\"names\":[],\"parts\":[],\"rowKey\":null,\"hasPassword\":false}],\"rowKey\":null,\"hasPassword\":false}],\"rowKey\":null,\"hasPassword\":false}],\"rowKey\":null,\"hasPassword\":false}],\"rowKey\":null,\"hasPassword\":false}],\"rowKey\":null,\"hasPassword\":false}",[0,"","",null,false,[]],[0,"","",null,false,[[0,"","",null,false,[[0,"POWER","POWER",null,false,[]],[0,"","",null,false,[[0,"","",null,false,[[0,"","",null,false,[[0,"W","W",null,false,[]],[0,"The Band","The Band",null,false,[]]]]]],[0,"","",null,false,[]]]]]],[0,"","",null,false,[[0,"NEW","NEW",null,false,[]],[0,"","",null,false,[[0,"","",null,false,[[0,"","",null,false,[[0,"U","U",null,false,[]],[0,"The Band","The Band",null,false,[]]]]]],[0,"","",null,false,[]]]]]]]]],[["edits","left_out"],"{\"kind\":\"list\",\"isOptional\":false,\"names\":[],\"parts\":[{\"kind\":\"text\",\"isOptional\":false,\"names\":[],\"parts\":[],\"rowKey\":null,\"hasPassword\":false}],\"rowKey\":null,\"hasPassword\":false}",[0,"","",null,false,[]],[0,"","",null,false,[[0,"NEW","NEW",null,false,[]]]]],[["reason"],"{\"kind\":\"text\",\"isOptional\":false,\"names\":[],\"parts\":[],\"rowKey\":null,\"hasPassword\":false}",[0,"It tested well","It tested well",null,false,[]],[0,"Before the upgrade","Before the upgrade",null,false,[]]]],"fields":{"reason":[{"label":"Why this change?","text":"Before the upgrade"}]},"changedAt":1803978000439}
