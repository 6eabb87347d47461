{"id":"count-1","type":"recount","part":"bolt","quantity":80}
{"id":"plan-1","type":"demand","part":"bolt","job":"J7","quantity":150,"date":"2027-03-22"}
{"id":"plan-2","type":"demand","part":"nut","job":"J7","quantity":150,"date":"2027-03-22"}
{"id":"shelf-1","type":"withdrawal","part":"bolt","quantity":30}
