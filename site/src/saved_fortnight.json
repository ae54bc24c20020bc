{"seed":5,"moves":[
{"collect":["pa_coker","sergeant","blessing","femi","zainab"]},{"give":{"person":"pa_coker","notes":{"hundreds":1,"two_hundreds":1,"five_hundreds":0,"thousands":0}}},"drive",{"collect":["alhaja","musa","chief"]},{"join":{"people":["blessing","alhaja"],"top_ups":[],"note":"thousand"}},"drive",{"collect":["ngozi"]},{"join":{"people":["femi","zainab"],"top_ups":[],"note":"thousand"}},{"give":{"person":"chief","notes":{"hundreds":1,"two_hundreds":0,"five_hundreds":0,"thousands":0}}},{"give":{"person":"ngozi","notes":{"hundreds":0,"two_hundreds":1,"five_hundreds":0,"thousands":0}}},"drive","close_day",
{"collect":["sister_joy","pa_coker","zainab","femi","funke","alhaja","terna"]},{"give":{"person":"zainab","notes":{"hundreds":1,"two_hundreds":1,"five_hundreds":1,"thousands":0}}},"drive",{"collect":["musa","ngozi","ekaette"]},{"join":{"people":["femi","funke","musa","ngozi"],"top_ups":[{"person":"musa","notes":{"hundreds":0,"two_hundreds":1,"five_hundreds":1,"thousands":0}},{"person":"ngozi","notes":{"hundreds":1,"two_hundreds":1,"five_hundreds":0,"thousands":0}}],"note":"thousand"}},"drive",{"collect":["blessing"]},{"join":{"people":["alhaja","blessing"],"top_ups":[{"person":"blessing","notes":{"hundreds":0,"two_hundreds":1,"five_hundreds":0,"thousands":0}}],"note":"thousand"}},{"join":{"people":["terna","ekaette"],"top_ups":[{"person":"ekaette","notes":{"hundreds":1,"two_hundreds":0,"five_hundreds":0,"thousands":0}}],"note":"thousand"}},"drive","close_day",
{"collect":["tunde","chief","alhaja","blessing","zainab","ngozi","terna"]},{"join":{"people":["tunde","chief"],"top_ups":[{"person":"tunde","notes":{"hundreds":1,"two_hundreds":0,"five_hundreds":0,"thousands":0}}],"note":"thousand"}},{"give":{"person":"alhaja","notes":{"hundreds":1,"two_hundreds":1,"five_hundreds":1,"thousands":0}}},"drive",{"collect":["musa","femi","funke"]},{"join":{"people":["zainab","femi"],"top_ups":[],"note":"thousand"}},{"give":{"person":"blessing","notes":{"hundreds":0,"two_hundreds":1,"five_hundreds":0,"thousands":0}}},{"give":{"person":"musa","notes":{"hundreds":1,"two_hundreds":1,"five_hundreds":1,"thousands":0}}},"drive",{"collect":["ekaette"]},{"give":{"person":"funke","notes":{"hundreds":1,"two_hundreds":0,"five_hundreds":0,"thousands":0}}},"drive","close_day",
{"collect":["femi","ibrahim","ngozi","alhaja","chief","ekaette","mama_ejima"]},{"join":{"people":["femi","ibrahim","ngozi"],"top_ups":[{"person":"femi","notes":{"hundreds":1,"two_hundreds":0,"five_hundreds":1,"thousands":0}}],"note":"thousand"}},"drive",{"collect":["zainab","tunde","musa"]},{"give":{"person":"alhaja","notes":{"hundreds":1,"two_hundreds":0,"five_hundreds":1,"thousands":0}}},{"give":{"person":"chief","notes":{"hundreds":1,"two_hundreds":0,"five_hundreds":0,"thousands":0}}},"drive",{"collect":["blessing"]},{"join":{"people":["ekaette","mama_ejima","musa"],"top_ups":[{"person":"musa","notes":{"hundreds":1,"two_hundreds":1,"five_hundreds":0,"thousands":0}}],"note":"thousand"}},"drive","close_day",
{"collect":["ngozi","ibrahim","musa","zainab","sergeant","sister_joy","mama_ejima"]},{"join":{"people":["ngozi","ibrahim"],"top_ups":[{"person":"ibrahim","notes":{"hundreds":1,"two_hundreds":0,"five_hundreds":0,"thousands":0}}],"note":"thousand"}},"drive",{"collect":["terna","femi","ekaette"]},{"join":{"people":["zainab","terna","femi"],"top_ups":[{"person":"terna","notes":{"hundreds":1,"two_hundreds":1,"five_hundreds":0,"thousands":0}}],"note":"thousand"}},{"give":{"person":"sergeant","notes":{"hundreds":0,"two_hundreds":1,"five_hundreds":0,"thousands":0}}},"drive",{"collect":["blessing"]},{"join":{"people":["sister_joy","mama_ejima","ekaette","blessing"],"top_ups":[{"person":"blessing","notes":{"hundreds":1,"two_hundreds":0,"five_hundreds":1,"thousands":0}},{"person":"sister_joy","notes":{"hundreds":0,"two_hundreds":1,"five_hundreds":0,"thousands":0}}],"note":"thousand"}},"drive","close_day",
{"collect":["femi","ibrahim","ngozi","ekaette","terna","mama_ejima","sister_joy"]},{"give":{"person":"ibrahim","notes":{"hundreds":1,"two_hundreds":1,"five_hundreds":0,"thousands":0}}},"drive",{"collect":["tunde","chief","zainab"]},{"join":{"people":["terna","tunde","chief"],"top_ups":[{"person":"terna","notes":{"hundreds":0,"two_hundreds":3,"five_hundreds":0,"thousands":0}},{"person":"tunde","notes":{"hundreds":0,"two_hundreds":1,"five_hundreds":0,"thousands":0}}],"note":"five_hundred"}},{"give":{"person":"ekaette","notes":{"hundreds":0,"two_hundreds":1,"five_hundreds":1,"thousands":0}}},"drive",{"collect":["blessing"]},{"join":{"people":["mama_ejima","sister_joy"],"top_ups":[],"note":"thousand"}},"drive","close_day",
{"collect":["ibrahim","blessing","ngozi","mama_ejima","ekaette","chief","pa_coker"]},{"join":{"people":["ibrahim","ngozi"],"top_ups":[{"person":"ibrahim","notes":{"hundreds":1,"two_hundreds":0,"five_hundreds":0,"thousands":0}}],"note":"thousand"}},{"give":{"person":"blessing","notes":{"hundreds":0,"two_hundreds":1,"five_hundreds":1,"thousands":0}}},"drive",{"collect":["terna","sister_joy","tunde"]},{"join":{"people":["mama_ejima","ekaette","terna","sister_joy"],"top_ups":[{"person":"terna","notes":{"hundreds":0,"two_hundreds":0,"five_hundreds":1,"thousands":0}},{"person":"ekaette","notes":{"hundreds":0,"two_hundreds":0,"five_hundreds":1,"thousands":0}}],"note":"thousand"}},"drive",{"collect":["alhaja"]},{"join":{"people":["chief","tunde"],"top_ups":[{"person":"chief","notes":{"hundreds":1,"two_hundreds":0,"five_hundreds":0,"thousands":0}}],"note":"five_hundred"}},"drive","close_day",
{"collect":["chief","mama_ejima","terna","ngozi","sister_joy","tunde","musa"]},{"join":{"people":["chief","terna"],"top_ups":[{"person":"chief","notes":{"hundreds":0,"two_hundreds":2,"five_hundreds":0,"thousands":0}}],"note":"thousand"}},"drive",{"collect":["ibrahim","ekaette","pa_coker"]},{"join":{"people":["ngozi","sister_joy","ibrahim"],"top_ups":[{"person":"ibrahim","notes":{"hundreds":0,"two_hundreds":0,"five_hundreds":1,"thousands":0}},{"person":"ngozi","notes":{"hundreds":0,"two_hundreds":2,"five_hundreds":0,"thousands":0}}],"note":"thousand"}},{"give":{"person":"ekaette","notes":{"hundreds":0,"two_hundreds":1,"five_hundreds":0,"thousands":0}}},"drive",{"collect":["femi"]},{"give":{"person":"tunde","notes":{"hundreds":0,"two_hundreds":2,"five_hundreds":0,"thousands":0}}},"drive","close_day",
{"collect":["mama_ejima","terna","sister_joy","ngozi","funke","zainab","sergeant"]},{"join":{"people":["mama_ejima","terna","sister_joy"],"top_ups":[{"person":"mama_ejima","notes":{"hundreds":1,"two_hundreds":0,"five_hundreds":0,"thousands":1}},{"person":"sister_joy","notes":{"hundreds":0,"two_hundreds":0,"five_hundreds":1,"thousands":0}}],"note":"thousand"}},"drive",{"collect":["chief","musa","ibrahim"]},{"join":{"people":["funke","musa"],"top_ups":[{"person":"musa","notes":{"hundreds":0,"two_hundreds":0,"five_hundreds":1,"thousands":0}}],"note":"thousand"}},{"give":{"person":"ngozi","notes":{"hundreds":0,"two_hundreds":1,"five_hundreds":1,"thousands":0}}},{"give":{"person":"chief","notes":{"hundreds":1,"two_hundreds":1,"five_hundreds":0,"thousands":0}}},"drive",{"collect":["pa_coker"]},{"join":{"people":["zainab","ibrahim"],"top_ups":[{"person":"zainab","notes":{"hundreds":2,"two_hundreds":1,"five_hundreds":0,"thousands":0}}],"note":"two_hundred"}},"drive","close_day",
{"collect":["funke","mama_ejima","musa","zainab","sister_joy","pa_coker","tunde"]},{"give":{"person":"funke","notes":{"hundreds":0,"two_hundreds":1,"five_hundreds":1,"thousands":0}}},{"give":{"person":"mama_ejima","notes":{"hundreds":0,"two_hundreds":1,"five_hundreds":0,"thousands":0}}},{"give":{"person":"musa","notes":{"hundreds":0,"two_hundreds":1,"five_hundreds":1,"thousands":0}}},"drive",{"collect":["ibrahim","terna","blessing"]},{"join":{"people":["zainab","ibrahim","terna"],"top_ups":[],"note":"five_hundred"}},"drive",{"collect":["sergeant"]},{"join":{"people":["pa_coker","blessing","sergeant"],"top_ups":[],"note":"thousand"}},"drive","close_day",
{"collect":["sergeant","terna","ibrahim","mama_ejima","blessing","alhaja","tunde"]},{"give":{"person":"sergeant","notes":{"hundreds":1,"two_hundreds":1,"five_hundreds":1,"thousands":0}}},{"give":{"person":"ibrahim","notes":{"hundreds":1,"two_hundreds":1,"five_hundreds":0,"thousands":0}}},"drive",{"collect":["zainab","pa_coker","ekaette"]},{"join":{"people":["mama_ejima","blessing","pa_coker"],"top_ups":[{"person":"pa_coker","notes":{"hundreds":0,"two_hundreds":1,"five_hundreds":1,"thousands":0}}],"note":"thousand"}},"drive",{"collect":["funke"]},{"join":{"people":["tunde","ekaette"],"top_ups":[{"person":"ekaette","notes":{"hundreds":1,"two_hundreds":0,"five_hundreds":0,"thousands":0}}],"note":"thousand"}},"drive","close_day",
{"collect":["pa_coker","ekaette","zainab","sergeant","mama_ejima","musa","ngozi"]},{"join":{"people":["pa_coker","ekaette","zainab"],"top_ups":[{"person":"zainab","notes":{"hundreds":0,"two_hundreds":0,"five_hundreds":0,"thousands":1}},{"person":"ekaette","notes":{"hundreds":0,"two_hundreds":1,"five_hundreds":0,"thousands":0}}],"note":"thousand"}},"drive",{"collect":["blessing","tunde","funke"]},{"join":{"people":["sergeant","blessing"],"top_ups":[],"note":"thousand"}},{"give":{"person":"tunde","notes":{"hundreds":1,"two_hundreds":1,"five_hundreds":1,"thousands":0}}},"drive",{"collect":["femi"]},{"give":{"person":"musa","notes":{"hundreds":0,"two_hundreds":0,"five_hundreds":1,"thousands":0}}},{"give":{"person":"ngozi","notes":{"hundreds":0,"two_hundreds":0,"five_hundreds":1,"thousands":0}}},"drive","close_day"
]}
