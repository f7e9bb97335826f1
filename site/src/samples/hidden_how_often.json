{"form":{"own":{"inquiries":[["food",{"rounds":[{"style":"plain","first":{"question":{"way":"yes_or_no","layout":"across","help_side":"first"},"tapped":"first","at":"2027-03-01T09:00:00.000252Z"},"second":{"question":{"way":"pictures","layout":"across","help_side":"second"},"tapped":"second","at":"2027-03-01T09:00:00.000252Z"}},{"style":"guided","first":{"question":{"way":"sentence","layout":"down","help_side":"second"},"tapped":"first","at":"2027-03-01T09:00:00.000252Z"},"second":{"question":{"way":"sorting","layout":"down","help_side":"first"},"tapped":"second","at":"2027-03-01T09:00:00.000252Z"}}],"set_aside":1}],["bags",{"rounds":[{"style":"plain","first":{"question":{"way":"yes_or_no","layout":"across","help_side":"first"},"tapped":"second","at":"2027-03-01T09:00:00.000252Z"},"second":{"question":{"way":"pictures","layout":"across","help_side":"second"},"tapped":"first","at":"2027-03-01T09:00:00.000252Z"}},{"style":"guided","first":{"question":{"way":"sentence","layout":"down","help_side":"second"},"tapped":"second","at":"2027-03-01T09:00:00.000252Z"}}],"set_aside":1}],["paying",{"rounds":[{"style":"plain","first":{"question":{"way":"yes_or_no","layout":"across","help_side":"second"},"tapped":"first","at":"2027-03-01T09:00:00.000252Z"},"second":{"question":{"way":"pictures","layout":"across","help_side":"first"},"tapped":"second","at":"2027-03-01T09:00:00.000252Z"}}],"set_aside":0}]],"paces":[["shopping","daily"]]},"advice":[],"reviews":[]},"name":""}
