{"id":"f9654bd3-2f11-4b3a-8208-8584ab928766","place":"/log/2027-02-28","path":"/","key":"2027,2,28[]","presets":[],"changes":[[["wind"],"{\"kind\":\"parsed\",\"isOptional\":true,\"names\":[],\"parts\":[],\"rowKey\":null,\"hasPassword\":false}",[5,"","",null,false,[]],[1,"west","west",null,false,[]]],[["activities","[\"./src/mine_log.ActivityAnswer\",\"Train loading\"]","answer"],"{\"kind\":\"parsed\",\"isOptional\":false,\"names\":[],\"parts\":[],\"rowKey\":null,\"hasPassword\":false}",[0,"idle","idle",null,false,[]],[0,"ran","ran",null,false,[]],[2,[0],282512504]],[["activities"],"{\"kind\":\"list\",\"isOptional\":false,\"names\":[],\"parts\":[{\"kind\":\"record\",\"isOptional\":false,\"names\":[\"name\",\"answer\"],\"parts\":[{\"kind\":\"text\",\"isOptional\":false,\"names\":[],\"parts\":[],\"rowKey\":null,\"hasPassword\":false},{\"kind\":\"parsed\",\"isOptional\":false,\"names\":[],\"parts\":[],\"rowKey\":null,\"hasPassword\":false}],\"rowKey\":{\"typeName\":\"./src/mine_log.ActivityAnswer\",\"positions\":[0]},\"hasPassword\":false}],\"rowKey\":null,\"hasPassword\":false}",[0,"","",null,false,[[0,"","",null,false,[[0,"Crushing","Crushing",null,false,[]],[0,"idle","idle",null,false,[]]]],"[\"./src/mine_log.ActivityAnswer\",\"Train loading\"]"]],[0,"","",null,false,["[\"./src/mine_log.ActivityAnswer\",\"Train loading\"]"]]],[["remark"],"{\"kind\":\"text\",\"isOptional\":false,\"names\":[],\"parts\":[],\"rowKey\":null,\"hasPassword\":false}",[0,"","",null,false,[]],[0,"Belt squeal","Belt squeal",null,false,[]]],[["left_out"],"{\"kind\":\"list\",\"isOptional\":false,\"names\":[],\"parts\":[{\"kind\":\"record\",\"isOptional\":false,\"names\":[\"name\",\"answer\"],\"parts\":[{\"kind\":\"text\",\"isOptional\":false,\"names\":[],\"parts\":[],\"rowKey\":null,\"hasPassword\":false},{\"kind\":\"parsed\",\"isOptional\":false,\"names\":[],\"parts\":[],\"rowKey\":null,\"hasPassword\":false}],\"rowKey\":null,\"hasPassword\":false}],\"rowKey\":null,\"hasPassword\":false}",[0,"","",null,false,[]],[0,"","",null,false,[[0,"","",null,false,[[0,"Crushing","Crushing",null,false,[]],[0,"ran","ran",null,false,[]]]]]]]],"fields":{"wind":[{"label":"The wind blew mostly from","text":"Westerly"}],"activities.0.answer":[{"label":"","text":"Train loading: Ran"}],"activities.1.answer":[{"label":"","text":"Train loading: Ran"}],"remark":[{"label":"Remarks (optional)","text":"Belt squeal"}],"-":[{"label":"","text":"You removed a row."}]},"changedAt":1803891602281}
