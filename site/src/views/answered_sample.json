{"meeting":{"heading":{"council":"Much Haddling Town Council","title":"Ordinary meeting","date":"2027-01-05","first_number":101},"items":[[1,{"title":"Apologies and declarations","span":{"from":1140,"to":1145},"words":120,"summary":"Cllr Batra had sent word that his train was held outside the junction."}],[3,{"title":"Public questions","span":{"from":1150,"to":1168},"words":540,"summary":"Four residents spoke, three of them about the same pothole."}],[4,{"title":"Eleven houses at Tanner’s Field","span":{"from":1168,"to":1192},"words":710,"summary":"Resolved: to object, unless the footpath is kept and the drainage shown to be sufficient."}],[5,{"title":"Budget and precept","span":{"from":1192,"to":1225},"words":760,"summary":"The precept rises by 3.2%."}],[6,{"title":"Allotment rents","span":{"from":1235,"to":1246},"words":410,"summary":"Resolved: that a full plot be £42 a year from Lady Day."}],[7,{"title":"Repairs to the market clock","span":{"from":1246,"to":1258},"words":360,"summary":"Resolved: to seek three quotations. The clock remains right twice a day."}],[8,{"title":"Geese on the mill pond","span":{"from":1258,"to":1272},"words":470,"summary":"After a full and frank discussion, a working party was formed."}],[9,{"title":"Parking permits for councillors","span":{"from":1272,"to":1278},"words":180,"summary":"Considered under a dispensation. Resolved: to give the permits up."}],[10,{"title":"Accounts for payment","span":{"from":1278,"to":1286},"words":280,"summary":"Resolved: that payments of £9,416.27 be approved."}],[11,{"title":"Correspondence and next meeting","span":{"from":1286,"to":1290},"words":150,"summary":"The Council will meet again on 2 February."}]],"councillors":[[12,{"name":"Margaret Ashby","is_absent":false,"stepped_out":[],"withdrew_from":[6],"stayed_for":[9]}],[13,{"name":"Dev Batra","is_absent":false,"arrived":1158,"stepped_out":[],"withdrew_from":[],"stayed_for":[9]}],[14,{"name":"Joan Corrigan","is_absent":false,"left":1252,"stepped_out":[],"withdrew_from":[],"stayed_for":[]}],[15,{"name":"Tom Dunphy","is_absent":false,"stepped_out":[],"withdrew_from":[4,9],"stayed_for":[]}],[16,{"name":"Ife Eze","is_absent":false,"stepped_out":[],"withdrew_from":[],"stayed_for":[6,9]}],[17,{"name":"Wilf Garrick","is_absent":false,"stepped_out":[{"from":1204,"to":1211}],"withdrew_from":[],"stayed_for":[9]}]],"next_id":18},"checkers":[[1,{"shared":15}],[3,{"shared":12}],[4,{"pinned":16}],[5,{"shared":14}],[6,{"shared":17}],[7,{"shared":16}],[8,{"shared":15}],[9,"nobody"],[10,{"shared":16}],[11,{"shared":17}]],"awaits_sharing":false,"post":{"sent":[[1,{"to":15,"date":"2027-03-01","item":{"title":"Apologies and declarations","span":{"from":1140,"to":1145},"words":120,"summary":"Cllr Batra had sent word that his train was held outside the junction."},"stage":"agreed","number":101}],[3,{"to":12,"date":"2027-03-01","item":{"title":"Public questions","span":{"from":1150,"to":1168},"words":540,"summary":"Four residents spoke, three of them about the same pothole."},"stage":"sent","number":103}],[5,{"to":14,"date":"2027-03-01","item":{"title":"Budget and precept","span":{"from":1192,"to":1225},"words":760,"summary":"Resolved: to set a precept of £184,200, a rise of 3.1% for a Band D household."},"stage":"changed","number":105}],[6,{"to":17,"date":"2027-03-01","item":{"title":"Allotment rents","span":{"from":1235,"to":1246},"words":410,"summary":"Resolved: that a full plot be £42 a year from Lady Day."},"stage":"sent","number":106}],[7,{"to":16,"date":"2027-03-01","item":{"title":"Repairs to the market clock","span":{"from":1246,"to":1258},"words":360,"summary":"Resolved: to seek three quotations. The clock remains right twice a day."},"stage":"sent","number":107}],[8,{"to":15,"date":"2027-03-01","item":{"title":"Geese on the mill pond","span":{"from":1258,"to":1272},"words":470,"summary":"After a full and frank discussion, a working party was formed."},"stage":"sent","number":108}],[10,{"to":16,"date":"2027-03-01","item":{"title":"Accounts for payment","span":{"from":1278,"to":1286},"words":280,"summary":"Resolved: that payments of £9,416.27 be approved."},"stage":"queried","number":110}],[11,{"to":17,"date":"2027-03-01","item":{"title":"Correspondence and next meeting","span":{"from":1286,"to":1290},"words":150,"summary":"The Council will meet again on 2 February."},"stage":"sent","number":111}]],"comments":[[10,{"author":16,"name":"Ife Eze","text":"Too much."}]],"untold":[[[13,4],"Eleven houses at Tanner’s Field"],[[12,2],"Minutes of the December meeting"]]},"could_be_evener":false}