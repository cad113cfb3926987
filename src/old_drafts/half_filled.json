{"id":"f9654bd3-2f11-4b3a-8208-8584ab928766","place":"/log/2027-02-28","path":"/","key":"2027,2,28[]","presets":[],"changes":[[["wind"],"{\"kind\":\"parsed\",\"isOptional\":true,\"names\":[],\"parts\":[],\"rowKey\":null,\"hasPassword\":false}",[5,"","",null,false,[]],[1,"west","west",null,false,[]]],[["activities","[\"./src/mine_log.ActivityAnswer\",\"Crushing\"]","answer"],"{\"kind\":\"parsed\",\"isOptional\":false,\"names\":[],\"parts\":[],\"rowKey\":null,\"hasPassword\":false}",[0,"idle","idle",null,false,[]],[0,"ran","ran",null,false,[]],[2,[0],1828773001]],[["activities","[\"./src/mine_log.ActivityAnswer\",\"Train loading\"]","answer"],"{\"kind\":\"parsed\",\"isOptional\":false,\"names\":[],\"parts\":[],\"rowKey\":null,\"hasPassword\":false}",[0,"idle","idle",null,false,[]],[0,"ran","ran",null,false,[]],[2,[0],282512504]],[["remark"],"{\"kind\":\"text\",\"isOptional\":false,\"names\":[],\"parts\":[],\"rowKey\":null,\"hasPassword\":false}",[0,"","",null,false,[]],[0,"Belt squeal","Belt squeal",null,false,[]]]],"fields":{"wind":[{"label":"The wind blew mostly from","text":"Westerly"}],"activities.0.answer":[{"label":"","text":"Crushing: Ran"}],"activities.1.answer":[{"label":"","text":"Train loading: Ran"}],"remark":[{"label":"Remarks (optional)","text":"Belt squeal"}]},"changedAt":1803891600275}
