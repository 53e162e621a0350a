station,date,kind
*,2010-02-27,earthquake
*,2011-02-11,earthquake
DEMO,2010-03-04,antenna
DEMO,2011-06-15,antenna
