[
["board/tiles", {}, [{"state": {"id": "06649079e7c2e0e706ffe435066889ea", "status": "to_prepare", "since": "2027-01-08T15:19:03.564Z"}, "number": "101", "floor": 1, "is_guest_waiting": false}, {"state": {"id": "06649079e7c2e153c0012220b5bbc44a", "status": "preparing", "since": "2027-01-08T15:19:03.572Z"}, "number": "102", "floor": 1, "is_guest_waiting": false, "work": {"job_id": "06649079e7e220b57ed06fc49c4a8b3c", "student": "ann"}}, {"state": {"id": "06649079e7c2e2cbb5d5b69d8d54f6fc", "status": "waiting", "since": "2027-01-08T15:19:03.582Z"}, "number": "103", "floor": 1, "is_guest_waiting": false, "work": {"job_id": "06649079e7e9f06f6724ad972eb866b2", "student": "ann"}}, {"state": {"id": "06649079e7c2e3ce4bc212e4a9e8071e", "status": "correcting", "since": "2027-01-08T15:19:03.603Z"}, "number": "104", "floor": 1, "is_guest_waiting": false, "work": {"job_id": "06649079e7edd8607664fd9310ce9f21", "student": "ann"}}, {"state": {"id": "06649079e7c2e4d0a0cd1c5daf9645dd", "status": "ready", "since": "2027-01-08T15:19:03.595Z"}, "number": "105", "floor": 1, "is_guest_waiting": false, "work": {"job_id": "06649079e7f5a8079eee23d94b4ec35f", "student": "ann"}}, {"state": {"id": "06649079e7c2e53b7c1f62f2b2cb636d", "status": "occupied", "since": "2027-01-08T15:19:03.606Z"}, "number": "106", "floor": 1, "is_guest_waiting": false}, {"state": {"id": "06649079e7c2e6a87a937352a4629da6", "status": "out_of_service", "since": "2027-01-08T15:19:03.607Z"}, "number": "107", "floor": 1, "is_guest_waiting": false}]],
["progress/of_student", {"id": "m06649079d7d8a885991a5ae969adfc0d"}, {"totals": {"id": "m06649079d7d8a885991a5ae969adfc0d", "name": "ann", "rooms": 3, "right_first_time": 2, "open_misses": 1, "share": 90}, "standings": [{"task_id": "06649079e7ce98a0200248d095f6bc8c", "title": "Alarm", "is_safety": true, "was_missed_last_time": true, "run": 0, "passes": 2, "misses": 1, "chance": 100}, {"task_id": "06649079e7d6686c36f3b8cec5e14335", "title": "Bed", "is_safety": false, "was_missed_last_time": false, "run": 2, "passes": 2, "misses": 0, "chance": 80}], "recent": [{"number": "104", "report": {"instructor": "Admin", "at": "2027-01-08T15:19:03.603Z", "passed": ["Bed"], "sent_back": [{"task_id": "06649079e7ce98a0200248d095f6bc8c", "details": {"title": "Alarm", "standard": "", "area": "bedroom", "is_safety": true}, "fault": "Do it again."}]}}, {"number": "106", "report": {"instructor": "Admin", "at": "2027-01-08T15:19:03.599Z", "passed": ["Alarm", "Bed"], "sent_back": []}}, {"number": "105", "report": {"instructor": "Admin", "at": "2027-01-08T15:19:03.595Z", "passed": ["Alarm"], "sent_back": []}}]}],
["results/reports", {"id": "06649079e7edd8607664fd9310ce9f21"}, [{"instructor": "Admin", "at": "2027-01-08T15:19:03.603Z", "passed": ["Bed"], "sent_back": [{"task_id": "06649079e7ce98a0200248d095f6bc8c", "details": {"title": "Alarm", "standard": "", "area": "bedroom", "is_safety": true}, "fault": "Do it again."}]}]],
["results/reports", {"id": "06649079e7f5a8079eee23d94b4ec35f"}, [{"instructor": "Admin", "at": "2027-01-08T15:19:03.595Z", "passed": ["Alarm"], "sent_back": []}]],
["results/reports", {"id": "06649079e7fd785d3da3064426b8b908"}, [{"instructor": "Admin", "at": "2027-01-08T15:19:03.599Z", "passed": ["Alarm", "Bed"], "sent_back": []}]]
]
