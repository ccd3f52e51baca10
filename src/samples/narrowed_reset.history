{"format":"door-history","version":1}
{"crc":"59513470","entry":{"notice":["2027-01-07T03:00:00.103282Z","started"]}}
{"crc":"52decdf2","entry":{"update":{"mark":{"stamp":{"version":1,"boot":"b"},"written_at":"2027-01-07T03:00:00.096Z","may_be_behind":false},"changes":{"A1":{"track":{"reading":{"door":"closed","contents":"occupied","counter":5}},"events":[{"what":{"listed":{"door":"closed","contents":"occupied","counter":5}},"evidence":"seen","span":{"from":"2027-01-07T03:00:00.096Z","to":"2027-01-07T03:00:00.105302Z"}}]}}}}}
{"crc":"c9c65d59","entry":{"update":{"mark":{"stamp":{"version":1,"boot":"c"},"written_at":"2027-01-07T09:00:00.596Z","previous_boot":"b","may_be_behind":false},"reset":{"from":"2027-01-07T08:59:58.107322Z","to":"2027-01-07T09:00:00.599242Z"},"reset_narrowed_from":"2027-01-07T03:00:00.096Z","changes":{"A1":{"track":{"reading":{"door":"closed","contents":"empty","counter":0}},"events":[{"what":{"across_reset":{"door":"closed","contents":"empty","counter":0}},"evidence":"inferred","span":{"from":"2027-01-07T08:59:58.107322Z","to":"2027-01-07T09:00:00.599242Z"}},{"what":{"step":"pickup"},"evidence":"inferred","span":{"from":"2027-01-07T08:59:58.107322Z","to":"2027-01-07T09:00:00.599242Z"}}]},"A2":{"track":{"reading":{"door":"closed","contents":"empty","counter":0}},"events":[{"what":{"listed":{"door":"closed","contents":"empty","counter":0}},"evidence":"seen","span":{"from":"2027-01-07T08:59:58.107322Z","to":"2027-01-07T09:00:00.599242Z"}}]}}}}}
