lot,bale,brand,weight,micron,strength,declarations
1,1,GLENROY,192,18.2,38,
1,2,GLENROY,185,18.6,41,
1,3,GLENROY,198,18.4,36,
,4,GLENROY,176,21.3,39,
2,5,GLENROY,181,17.5,37,dark fibers
2,6,GLENROY,188,18.9,35,dark fibers; baling twine
,1,KIA ORA,195,18.3,40,
,2,KIA ORA,190,18.1,,
,7,GLENROY,183,18.3,39,
,8,GLENROY,179,18.7,36,dark fibers
