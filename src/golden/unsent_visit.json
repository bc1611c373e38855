{"id":"a37c3848-d97c-4a0c-8f5c-38f5a93916da","place":"/visits/new#visit","path":"/visits/new","key":"new[[[\"day\"],\"{\\\"kind\\\":\\\"parsed\\\",\\\"isOptional\\\":false,\\\"names\\\":[],\\\"parts\\\":[],\\\"rowKey\\\":null,\\\"hasPassword\\\":false}\",[0,\"\",\"\",null,false,[]],[0,\"2027-03-01\",\"2027-03-01\",null,false,[]]],[[\"time\"],\"{\\\"kind\\\":\\\"parsed\\\",\\\"isOptional\\\":false,\\\"names\\\":[],\\\"parts\\\":[],\\\"rowKey\\\":null,\\\"hasPassword\\\":false}\",[0,\"\",\"\",null,false,[]],[0,\"09:00:00\",\"09:00:00\",null,false,[]]],[[\"follows_recorder\"],\"{\\\"kind\\\":\\\"flag\\\",\\\"isOptional\\\":false,\\\"names\\\":[],\\\"parts\\\":[],\\\"rowKey\\\":null,\\\"hasPassword\\\":false}\",[0,\"false\",\"false\",null,false,[]],[0,\"true\",\"true\",null,false,[]]],[[\"is_untouched\"],\"{\\\"kind\\\":\\\"flag\\\",\\\"isOptional\\\":false,\\\"names\\\":[],\\\"parts\\\":[],\\\"rowKey\\\":null,\\\"hasPassword\\\":false}\",[0,\"false\",\"false\",null,false,[]],[0,\"true\",\"true\",null,false,[]]],[[\"is_day_from_clock\"],\"{\\\"kind\\\":\\\"flag\\\",\\\"isOptional\\\":false,\\\"names\\\":[],\\\"parts\\\":[],\\\"rowKey\\\":null,\\\"hasPassword\\\":false}\",[0,\"false\",\"false\",null,false,[]],[0,\"true\",\"true\",null,false,[]]],[[\"is_time_from_clock\"],\"{\\\"kind\\\":\\\"flag\\\",\\\"isOptional\\\":false,\\\"names\\\":[],\\\"parts\\\":[],\\\"rowKey\\\":null,\\\"hasPassword\\\":false}\",[0,\"false\",\"false\",null,false,[]],[0,\"true\",\"true\",null,false,[]]]]","presets":[[["day"],"{\"kind\":\"parsed\",\"isOptional\":false,\"names\":[],\"parts\":[],\"rowKey\":null,\"hasPassword\":false}",[0,"","",null,false,[]],[0,"2027-03-01","2027-03-01",null,false,[]]],[["time"],"{\"kind\":\"parsed\",\"isOptional\":false,\"names\":[],\"parts\":[],\"rowKey\":null,\"hasPassword\":false}",[0,"","",null,false,[]],[0,"09:00:00","09:00:00",null,false,[]]],[["follows_recorder"],"{\"kind\":\"flag\",\"isOptional\":false,\"names\":[],\"parts\":[],\"rowKey\":null,\"hasPassword\":false}",[0,"false","false",null,false,[]],[0,"true","true",null,false,[]]],[["is_untouched"],"{\"kind\":\"flag\",\"isOptional\":false,\"names\":[],\"parts\":[],\"rowKey\":null,\"hasPassword\":false}",[0,"false","false",null,false,[]],[0,"true","true",null,false,[]]],[["is_day_from_clock"],"{\"kind\":\"flag\",\"isOptional\":false,\"names\":[],\"parts\":[],\"rowKey\":null,\"hasPassword\":false}",[0,"false","false",null,false,[]],[0,"true","true",null,false,[]]],[["is_time_from_clock"],"{\"kind\":\"flag\",\"isOptional\":false,\"names\":[],\"parts\":[],\"rowKey\":null,\"hasPassword\":false}",[0,"false","false",null,false,[]],[0,"true","true",null,false,[]]]],"changes":[[["recorder_id"],"{\"kind\":\"text\",\"isOptional\":false,\"names\":[],\"parts\":[],\"rowKey\":null,\"hasPassword\":false}",[0,"","",null,false,[]],[0,"ID-OF-R1","ID-OF-R1",null,false,[]]],[["time"],"{\"kind\":\"parsed\",\"isOptional\":false,\"names\":[],\"parts\":[],\"rowKey\":null,\"hasPassword\":false}",[0,"09:00:00","09:00:00",null,false,[]],[0,"08:30","08:30:00",null,false,[]]],[["mic_test"],"{\"kind\":\"parsed\",\"isOptional\":false,\"names\":[],\"parts\":[],\"rowKey\":null,\"hasPassword\":false}",[0,"","",null,false,[]],[0,"passed","passed",null,false,[]]],[["is_untouched"],"{\"kind\":\"flag\",\"isOptional\":false,\"names\":[],\"parts\":[],\"rowKey\":null,\"hasPassword\":false}",[0,"true","true",null,false,[]],[0,"false","false",null,false,[]]],[["is_time_from_clock"],"{\"kind\":\"flag\",\"isOptional\":false,\"names\":[],\"parts\":[],\"rowKey\":null,\"hasPassword\":false}",[0,"true","true",null,false,[]],[0,"false","false",null,false,[]]],[["known_in"],"{\"kind\":\"text\",\"isOptional\":true,\"names\":[],\"parts\":[],\"rowKey\":null,\"hasPassword\":false}",[5,"","",null,false,[]],[1,"UTC","UTC",null,false,[]]]],"fields":{"recorder_id":[{"label":"Recorder","text":"R1"}],"time":[{"label":"Time","text":"08:30"}],"mic_test":[{"label":"Microphone test","text":"Passed"}]},"changedAt":1803891600464}
