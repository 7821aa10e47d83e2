truck,time,lat,lon,blade
T1,2027-01-05T02:54:00Z,45.000029,-92.999996,up
T1,2027-01-05T02:56:00Z,45.000022,-93.000041,up
T1,2027-01-05T02:58:00Z,45.000026,-92.999918,up
T1,2027-01-05T03:00:00Z,44.999944,-92.999861,down
T1,2027-01-05T03:00:30Z,44.999956,-92.996189,down
T1,2027-01-05T03:01:00Z,44.999988,-92.992460,down
T1,2027-01-05T03:01:30Z,45.000026,-92.988566,down
T1,2027-01-05T03:02:00Z,45.000141,-92.984736,down
T1,2027-01-05T03:02:30Z,44.999900,-92.980899,down
T1,2027-01-05T03:03:00Z,44.999961,-92.977153,down
T1,2027-01-05T03:03:30Z,45.000082,-92.973412,down
T1,2027-01-05T03:04:00Z,44.999877,-92.969581,down
T1,2027-01-05T03:04:30Z,44.999982,-92.965729,down
T1,2027-01-05T03:05:00Z,44.999942,-92.962056,down
T1,2027-01-05T03:05:30Z,44.999999,-92.965812,up
T1,2027-01-05T03:06:00Z,45.000005,-92.969599,up
T1,2027-01-05T03:06:30Z,44.999950,-92.973203,up
T1,2027-01-05T03:07:00Z,45.001784,-92.974706,down
T1,2027-01-05T03:07:30Z,45.004455,-92.974537,down
T1,2027-01-05T03:08:00Z,45.005317,-92.977044,down
T1,2027-01-05T03:08:30Z,45.005396,-92.981067,down
T1,2027-01-05T03:09:00Z,45.005360,-92.984857,down
T1,2027-01-05T03:09:30Z,45.005445,-92.988545,up
T1,2027-01-05T03:10:00Z,45.005382,-92.992380,up
T1,2027-01-05T03:10:30Z,45.005424,-92.996076,up
T1,2027-01-05T03:11:00Z,45.005475,-93.000021,up
T1,2027-01-05T03:11:30Z,45.002710,-93.000080,up
T1,2027-01-05T03:12:00Z,45.002699,-92.999941,up
T1,2027-01-05T03:14:00Z,45.002722,-93.000051,up
T1,2027-01-05T03:16:00Z,45.002662,-93.000048,up
T1,2027-01-05T03:18:00Z,45.002782,-93.000091,up
T1,2027-01-05T03:20:00Z,45.002772,-93.000049,up
T1,2027-01-05T03:22:00Z,45.002683,-92.999966,up
T1,2027-01-05T03:24:00Z,45.002717,-92.999941,up
T2,2027-01-05T03:24:00Z,45.000183,-92.999988,up
T2,2027-01-05T03:26:00Z,45.000326,-92.999994,up
T2,2027-01-05T03:28:00Z,45.000333,-92.999957,up
T2,2027-01-05T03:30:00Z,45.000296,-92.999868,down
T2,2027-01-05T03:30:30Z,45.000175,-92.996020,down
T2,2027-01-05T03:31:00Z,45.000111,-92.992412,down
T2,2027-01-05T03:31:30Z,45.000276,-92.988513,down
T2,2027-01-05T03:32:00Z,45.000247,-92.984631,down
T2,2027-01-05T03:32:30Z,45.000350,-92.981156,down
T2,2027-01-05T03:33:00Z,45.000190,-92.977290,down
T2,2027-01-05T03:33:30Z,45.001209,-92.974650,down
T2,2027-01-05T03:34:00Z,45.003881,-92.974680,up
T2,2027-01-05T04:00:00Z,45.005508,-92.974801,up
