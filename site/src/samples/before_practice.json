{"form":{"own":{"inquiries":[["doctor",{"rounds":[{"style":"plain","first":{"question":{"way":"yes_or_no","layout":"across","help_side":"second"},"tapped":"first","at":"2027-03-01T09:00:00.000252Z"},"second":{"question":{"way":"pictures","layout":"across","help_side":"first"},"tapped":"second","at":"2027-03-01T09:00:00.000252Z"}}],"set_aside":0}],["food",{"rounds":[{"style":"plain","first":{"question":{"way":"yes_or_no","layout":"across","help_side":"first"},"tapped":"second","at":"2027-03-01T09:00:00.000252Z"}}],"set_aside":0}]],"paces":[]},"advice":[],"reviews":[{"statement":{"own":["doctor",{"firm":"alone"}]},"verdict":"keep"}]},"name":""}
