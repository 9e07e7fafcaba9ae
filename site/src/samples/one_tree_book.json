{"jobs":[[1,{"details":{"customer":"Cedar"},"survey":{"answers":[{"stop":"north","choice":"crane"}]}}],[2,{"surveyed_on":"2027-03-01","details":{"customer":"Mrs Achebe (example)","address":"4 Mill Lane, Nether Coombe","tree":"Copper beech on the corner","price":"£980 + VAT","notes":"Find the tortoise before starting."},"survey":{"answers":[{"stop":"work","choice":"reduce"},{"stop":"work","choice":"tall"},{"stop":"north","choice":"greenhouse"},{"stop":"east","choice":"fence"},{"stop":"south","choice":"pavement"},{"stop":"west","choice":"lawn"},{"stop":"east","choice":"fence_stays"},{"stop":"south","choice":"pavement_closed"},{"stop":"north","choice":"heavy"},{"stop":"east","choice":"light"},{"stop":"north","choice":"own_anchor"},{"stop":"east","choice":"own_anchor"},{"stop":"overhead","choice":"wires"},{"stop":"overhead","choice":"power_line"},{"stop":"overhead","choice":"phone_line"},{"stop":"overhead","choice":"wires_west"},{"stop":"access","choice":"side_gate"},{"stop":"access","choice":"leave_logs"}]}}]],"last_number":2}
