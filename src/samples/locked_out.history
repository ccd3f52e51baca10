{"format":"door-history","version":1}
{"crc":"e45e0fb5","entry":{"notice":["2027-01-07T13:38:09.837109Z","started"]}}
{"crc":"c9d20d63","entry":{"update":{"mark":{"stamp":{"version":10,"boot":"b"},"written_at":"2027-01-07T13:38:08.826515Z"},"changes":{"A1":{"track":{"reading":{"door":"closed","contents":"empty","counter":5}},"events":[{"what":{"listed":{"door":"closed","contents":"empty","counter":5}},"evidence":"seen","span":{"from":"2027-01-07T13:38:08.826515Z","to":"2027-01-07T13:38:09.837492Z"}}]}}}}}
{"crc":"ec73badf","entry":{"update":{"mark":{"stamp":{"version":700,"boot":"a"},"written_at":"2027-01-07T13:38:10.834515Z","previous_boot":"b"},"reset":{"from":"2027-01-07T13:38:08.826515Z","to":"2027-01-07T13:38:10.836128Z"},"changes":{"A1":{"track":{"reading":{"door":"closed","contents":"occupied","counter":9000}},"events":[{"what":{"across_reset":{"door":"closed","contents":"occupied","counter":9000}},"evidence":"inferred","span":{"from":"2027-01-07T13:38:08.826515Z","to":"2027-01-07T13:38:10.836128Z"}},{"what":{"step":"deposit"},"evidence":"inferred","span":{"from":"2027-01-07T13:38:08.826515Z","to":"2027-01-07T13:38:10.836128Z"}}]}}}}}
