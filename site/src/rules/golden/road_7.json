{"number":3,"saved_at":"2027-03-01T12:00:00.000Z","seed":7,"pace":"steady","miss":810,"findings":{"visits":[{"index":0,"scenery":"fields","entry":24990,"speed":24999},{"index":2,"scenery":"fog","entry":23008,"speed":26977},{"index":3,"scenery":"close_poplars","entry":27008,"speed":25008},{"index":5,"scenery":"sparse_poplars","entry":25011,"speed":25000},{"index":6,"scenery":"walls","entry":25021,"speed":23001},{"index":8,"scenery":"walls","entry":25016,"speed":23005},{"index":9,"scenery":"sparse_poplars","entry":23016,"speed":25006},{"index":11,"scenery":"close_poplars","entry":27004,"speed":25004},{"index":12,"scenery":"fog","entry":24994,"speed":27004},{"index":14,"scenery":"fields","entry":24997,"speed":25007}],"effects":[{"scenery":"fog","change":1989},{"scenery":"close_poplars","change":5},{"scenery":"fields","change":2},{"scenery":"sparse_poplars","change":2},{"scenery":"walls","change":-1998}]},"recording":{"ticks":6890,"efforts":"RBBBBBFEEEEEEUQQQQQRRBBBBBFEEEEEEUQQQQQRRBBBBBFEEEEEEUQQQQQRRBBBBBFEEEEEEUQQQQQRRBBBBBFEEEEEEUQQQQQRRBBBBBFEEEEEEUQQQQQRRBBBBBFEEEEEEUQQQQQRRBBBBBFEEEEEEUQQQQQRRBBBBBFEEEEEEUQQQQQRRBBBBBFEEEEEEUQQQQQRRBBBBBFEEEEEEUQQQQQRRBBBBBFEEEEEEUQQQQQRRBBBBBFEEEEEEUQQQQQRRBBBBBFEEEEEEUQQQQQRRBBBBBFEAAAAAAAAAAAAAAAAAAAAAAAAAAAAAAAAAAAAAAAAAAAAAAAAAAAAAAAAAAAAAAAAAAAAAAAAAAAAAAAAAAAAAAAAAAAAAFBVVFVVVVVVVVVVVVVVVVVVVVVVVVVVVVVVVVVVVVVVURRRRBERERFBRFRVVVVVVVVVVVVVVVVVVVVVVVVVVVVVVVVVVVVVVVVVVRVEEEEEEUQQQQQRRBBBBBFEEEEEEUQQQQQRRBBBBBFEEEEEEUQQQQQRRBBBBBFEEEEEEUQQQQQRRBBBBBFEEEEEEUQQQQQAAAAAAAAAAAAAAAAAAAAAAAAAAAAAAAAAEUQQQQQRRBBBBBFEEEEEEUQQQQQRRBBBBBFEEEEEEUQQQQQRRBBBBBFEEEEEEUQQQQQRRBBBBBFEEEEEEUQQQQQRRBBBBBFEEEEEEUQQQQQRRBBBRBARERFFRBRRFFFUFEVFRUUVVVFVVFUVVVVVRVVFVVFFRRVFRVFURFFEEVFERERERBARRBBBEARBEAQEBBBAAAQABAAAEAAAAAAAAAAAAAAAAAAAAAAAAAAAAAAAAAAAABAQBARBEEQQRBBBBBFEEEEEEUQQQQQRRBBBBBFEEEEEEUQQQQQRRBBBBBFEEEEEEUQQQQQRRBBBBBFEEEEEEUQQQQQRRBBBBBFEEEEEEUQQQQQRRBBBBBFEEEEEEUQQQQQRRBBBBBFEEEEEEUQQQQQRRBBBBAAAAAAAAAAAAAAAAAAAAAAAAAAAAAAAAAARRBBBBBFEEEEEEUQQQQQRRBBBBBFEEEEEEUQQQQQRRBBBBBFEEEEEEUQQQQQRRBBBBBFEEEEEEUQQQQQRRBBBBBFEEEEEEUQQQQQRRBBBBBFEEEEEEUQQQQRRVVVVVVVVVVVVVVVVVVVVVVVVVVVVVVVVVVVVVVVVVVVVVVVVVVVVVVVVVRRFEUUUERERERFBBBFEEARBQEBAQAAEAAEAABAAAAAAAAAAAAAAAAAAAAAAAAAAAAAAAAAAAAAAAAAAAAAAAAARBAAAAAAAAAAAAAAAAAAAAAAAAAAAAAAAAEAQQQQRRBBBBBFEEEEEEUQQQQQRRBBBBBFEEEEEEUQQQQQRRBBBBBFEEEEEEUQQQQQRRBBBBBFEEEEEEUQQQQQRRBBBBBFEEEEEEUQQQQQRRBBBBBFEEEEEEURQVVVVVVVVVVVVVVVVVVVVVQURRBBBBBFEEEEEEUQQQQQRRBBBBBFEEEEEEUQQQQQRRBBBBBFEEEEEEUQQQQQRRBBBBBFEEEEEEUQQQQQRRBBBBBFEEEEEEUQQQQQRRBBBBBFEEEEEEUQQQQQRVFVVVVVVVVVVVVVVVQUAAQAAAAAAAAAAAAAAAAAAAAAAAAAAAAAAAAAAAAAAAAAAAAAABBERERERRRRRFEVFRUUVVUVVVVFVVVVVVVVVVVVVVVVVVVRFRUVRVERRRBQRERFBRAAAAAAAAAAAAAAAAAAAAAAAAAAAAAAAAAAQQQQRRBBBBBFEEEEEEUQQQQQRRBBBBBFEEEEEEUQQQQQRRBBBBBFEEEEEEUQQQQQRRBBBBBFEEEEEEUQQQQQRRBBBBBFEEEEEEUQQQQQRRBBBVFVVVVVVVVVVVVVVVVVVVVVEEEEEEUQQQQQRRBBBBBFEEEEEEUQQQQQRRBBBBBFEEEEEEUQQQQQRRBBBBBFEEEEEEUQQQQQRRBBBBBFEEEEEEUQQQQQRRBBBBBFEEEEEEUQQQQQAAAAAAAAAAAAAAAAAAAAAAAAAAAAAAAAAAAAAAAAAAAAAAAAAAAAAAAAAAAAAAAAAAAAAAAAAAAAAAAAAAAAAAFBUVVVVVVVVVVVVVVVVVVVVVVVVVVVVVVVVVVVRFEURRUREREQEEUQQQQQRRBBBBBFEEEEEEUQQQQQRRBBBBBFEEEEEEUQQQQQRRBBBBBFEEEEEEUQQQQQRRBBBBBFEEEEEEUQQQQQRRBBBBBFEEEEEEUQQQQQRRBBBBBFEEEEEEUQQQQQRRBBBBBFEEEEEEUQQAQ=="}}
