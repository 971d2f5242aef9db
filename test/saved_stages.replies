dana /disputes/0815d95134d3f930a19861d4872dd330 {"id":"0815d95134d3f930a19861d4872dd330","role":"dealer","stage":{"name":"proposed","waiting_for":["workshop","arbitrator"]},"opened_at":"2027-03-01T09:00:00.093Z","order":"Proposed","currency":"TRY","dealer":"dana","workshop":"loom","arbitrator":"arda","rounds":3,"round_hours":72,"claims":{"size":{"kind":"wrong_size","details":"20 cm short","amount":800},"color":{"kind":"faded_color","details":"","amount":900}}}
dana /disputes/0815d95134d3f930a19861d4872dd330/position {"stage":{"name":"proposed","waiting_for":["workshop","arbitrator"]},"settled":{},"open":["size","color"]}
loom /disputes/0815d95134d3f930a19861d4872dd330/position {"stage":{"name":"proposed","waiting_for":["workshop","arbitrator"]},"settled":{},"open":["size","color"]}
dana /disputes/4bc146ef87445d0e00548d322f67af53 {"id":"4bc146ef87445d0e00548d322f67af53","role":"dealer","stage":{"name":"proposed","waiting_for":["arbitrator"]},"opened_at":"2027-03-01T09:00:00.102Z","order":"Half accepted","currency":"TRY","dealer":"dana","workshop":"loom","arbitrator":"arda","rounds":3,"round_hours":72,"claims":{"size":{"kind":"wrong_size","details":"20 cm short","amount":800},"color":{"kind":"faded_color","details":"","amount":900}}}
dana /disputes/4bc146ef87445d0e00548d322f67af53/position {"stage":{"name":"proposed","waiting_for":["arbitrator"]},"settled":{},"open":["size","color"]}
loom /disputes/4bc146ef87445d0e00548d322f67af53/position {"stage":{"name":"proposed","waiting_for":["arbitrator"]},"settled":{},"open":["size","color"]}
dana /disputes/b9ae072f05031edde21d14f298811f90 {"id":"b9ae072f05031edde21d14f298811f90","role":"dealer","stage":{"name":"canceled","by":"dealer"},"opened_at":"2027-03-01T09:00:00.116Z","order":"Canceled 1","currency":"TRY","dealer":"dana","workshop":"loom","arbitrator":"arda","rounds":3,"round_hours":72,"claims":{"size":{"kind":"wrong_size","details":"20 cm short","amount":800},"color":{"kind":"faded_color","details":"","amount":900}}}
dana /disputes/b9ae072f05031edde21d14f298811f90/position {"stage":{"name":"canceled","by":"dealer"},"settled":{},"open":["size","color"]}
loom /disputes/b9ae072f05031edde21d14f298811f90/position {"stage":{"name":"canceled","by":"dealer"},"settled":{},"open":["size","color"]}
dana /disputes/acf7a982ce08e433284fd5c2ca76166a {"id":"acf7a982ce08e433284fd5c2ca76166a","role":"dealer","stage":{"name":"canceled","by":"workshop"},"opened_at":"2027-03-01T09:00:00.140Z","order":"Canceled 2","currency":"TRY","dealer":"dana","workshop":"loom","arbitrator":"arda","rounds":3,"round_hours":72,"claims":{"size":{"kind":"wrong_size","details":"20 cm short","amount":800},"color":{"kind":"faded_color","details":"","amount":900}}}
dana /disputes/acf7a982ce08e433284fd5c2ca76166a/position {"stage":{"name":"canceled","by":"workshop"},"settled":{},"open":["size","color"]}
loom /disputes/acf7a982ce08e433284fd5c2ca76166a/position {"stage":{"name":"canceled","by":"workshop"},"settled":{},"open":["size","color"]}
dana /disputes/334b316491a96a1cbf49f8234eea0694 {"id":"334b316491a96a1cbf49f8234eea0694","role":"dealer","stage":{"name":"canceled","by":"arbitrator"},"opened_at":"2027-03-01T09:00:00.165Z","order":"Canceled 3","currency":"TRY","dealer":"dana","workshop":"loom","arbitrator":"arda","rounds":3,"round_hours":72,"claims":{"size":{"kind":"wrong_size","details":"20 cm short","amount":800},"color":{"kind":"faded_color","details":"","amount":900}}}
dana /disputes/334b316491a96a1cbf49f8234eea0694/position {"stage":{"name":"canceled","by":"arbitrator"},"settled":{},"open":["size","color"]}
loom /disputes/334b316491a96a1cbf49f8234eea0694/position {"stage":{"name":"canceled","by":"arbitrator"},"settled":{},"open":["size","color"]}
dana /disputes/7748cd5fd3d10f453defaf2251aff6d9 {"id":"7748cd5fd3d10f453defaf2251aff6d9","role":"dealer","stage":{"name":"negotiating","round":2,"closes_at":"2027-03-04T09:00:00.221Z"},"opened_at":"2027-03-01T09:00:00.188Z","order":"Tied","currency":"TRY","dealer":"dana","workshop":"loom","arbitrator":"arda","rounds":3,"round_hours":72,"claims":{"late":{"kind":"late_delivery","details":"Halı geç geldi 🧶","amount":1000000000000},"size":{"kind":"wrong_size","details":"","amount":800},"color":{"kind":"faded_color","details":"","amount":900},"fringe":{"kind":"other","details":"","amount":700},"moths":{"kind":"other","details":"","amount":600}}}
dana /disputes/7748cd5fd3d10f453defaf2251aff6d9/position {"stage":{"name":"negotiating","round":2,"closes_at":"2027-03-04T09:00:00.221Z"},"settled":{"late":{"amount":999999999999,"basis":{"negotiated_in_round":1}}},"open":["size","color","fringe","moths"],"sealed":{"round":2,"offer":{"amounts":{"size":400,"color":500,"fringe":300,"moths":550},"packages":[["size","color"],["fringe","moths"]]}}}
loom /disputes/7748cd5fd3d10f453defaf2251aff6d9/position {"stage":{"name":"negotiating","round":2,"closes_at":"2027-03-04T09:00:00.221Z"},"settled":{"late":{"amount":999999999999,"basis":{"negotiated_in_round":1}}},"open":["size","color","fringe","moths"],"sealed":{"round":1,"offer":{"amounts":{"late":1000000000000,"size":501,"color":500,"fringe":350,"moths":100},"packages":[["color","fringe"]]}}}
dana /disputes/45832943d749921c89b21bc9955a11a5 {"id":"45832943d749921c89b21bc9955a11a5","role":"dealer","stage":{"name":"arbitrating"},"opened_at":"2027-03-01T09:00:00.237Z","order":"Arbitrating","currency":"TRY","dealer":"dana","workshop":"loom","arbitrator":"arda","rounds":2,"round_hours":72,"claims":{"late":{"kind":"late_delivery","details":"Halı geç geldi 🧶","amount":1000000000000},"size":{"kind":"wrong_size","details":"","amount":800},"color":{"kind":"faded_color","details":"","amount":900},"fringe":{"kind":"other","details":"","amount":700},"moths":{"kind":"other","details":"","amount":600}}}
dana /disputes/45832943d749921c89b21bc9955a11a5/position {"stage":{"name":"arbitrating"},"settled":{"late":{"amount":999999999999,"basis":{"negotiated_in_round":1}}},"open":["size","color","fringe","moths"],"sealed":{"round":2,"offer":{"amounts":{"size":400,"color":500,"fringe":300,"moths":550},"packages":[["size","color"],["fringe","moths"]]}}}
loom /disputes/45832943d749921c89b21bc9955a11a5/position {"stage":{"name":"arbitrating"},"settled":{"late":{"amount":999999999999,"basis":{"negotiated_in_round":1}}},"open":["size","color","fringe","moths"],"sealed":{"round":2,"offer":{"amounts":{"size":510,"color":520,"fringe":360,"moths":200},"packages":[["color","fringe"]]}}}
arda /disputes/45832943d749921c89b21bc9955a11a5/docket {"final_figures":{"size":{"dealer":400,"workshop":510},"color":{"dealer":500,"workshop":520},"fringe":{"dealer":300,"workshop":360},"moths":{"dealer":550,"workshop":200}}}
dana /disputes/bf8318b68f85a680cd71add32be64d43 {"id":"bf8318b68f85a680cd71add32be64d43","role":"dealer","stage":{"name":"settled","at":"2027-03-01T09:00:00.347Z"},"opened_at":"2027-03-01T09:00:00.291Z","order":"Awarded","currency":"TRY","dealer":"dana","workshop":"loom","arbitrator":"arda","rounds":2,"round_hours":72,"claims":{"late":{"kind":"late_delivery","details":"Halı geç geldi 🧶","amount":1000000000000},"size":{"kind":"wrong_size","details":"","amount":800},"color":{"kind":"faded_color","details":"","amount":900},"fringe":{"kind":"other","details":"","amount":700},"moths":{"kind":"other","details":"","amount":600}}}
dana /disputes/bf8318b68f85a680cd71add32be64d43/position {"stage":{"name":"settled","at":"2027-03-01T09:00:00.347Z"},"settled":{"late":{"amount":999999999999,"basis":{"negotiated_in_round":1}},"size":{"amount":450,"basis":{"negotiated_in_round":2}},"color":{"amount":500,"basis":{"negotiated_in_round":2}},"fringe":{"amount":350,"basis":{"final_figure_of":"workshop"}},"moths":{"amount":550,"basis":{"final_figure_of":"dealer"}}},"open":[],"sealed":{"round":2,"offer":{"amounts":{"size":400,"color":500,"fringe":300,"moths":550},"packages":[["size","color"],["fringe","moths"]]}}}
loom /disputes/bf8318b68f85a680cd71add32be64d43/position {"stage":{"name":"settled","at":"2027-03-01T09:00:00.347Z"},"settled":{"late":{"amount":999999999999,"basis":{"negotiated_in_round":1}},"size":{"amount":450,"basis":{"negotiated_in_round":2}},"color":{"amount":500,"basis":{"negotiated_in_round":2}},"fringe":{"amount":350,"basis":{"final_figure_of":"workshop"}},"moths":{"amount":550,"basis":{"final_figure_of":"dealer"}}},"open":[],"sealed":{"round":2,"offer":{"amounts":{"size":501,"color":500,"fringe":350,"moths":200},"packages":[]}}}
loom /disputes/bf8318b68f85a680cd71add32be64d43/statement {"order":"Awarded","currency":"TRY","payer":"loom","payee":"dana","settled_at":"2027-03-01T09:00:00.347Z","lines":[{"name":"late","kind":"late_delivery","claimed":1000000000000,"amount":999999999999,"basis":{"negotiated_in_round":1}},{"name":"size","kind":"wrong_size","claimed":800,"amount":450,"basis":{"negotiated_in_round":2}},{"name":"color","kind":"faded_color","claimed":900,"amount":500,"basis":{"negotiated_in_round":2}},{"name":"fringe","kind":"other","claimed":700,"amount":350,"basis":{"final_figure_of":"workshop"}},{"name":"moths","kind":"other","claimed":600,"amount":550,"basis":{"final_figure_of":"dealer"}}],"total":1000000001849}
dana /disputes/70aa87dc44093e529d6c8b05afe8a478 {"id":"70aa87dc44093e529d6c8b05afe8a478","role":"dealer","stage":{"name":"settled","at":"2027-03-01T09:00:00.404Z"},"opened_at":"2027-03-01T09:00:00.355Z","order":"Negotiated","currency":"TRY","dealer":"dana","workshop":"loom","arbitrator":"arda","rounds":3,"round_hours":72,"claims":{"late":{"kind":"late_delivery","details":"Halı geç geldi 🧶","amount":1000000000000},"size":{"kind":"wrong_size","details":"","amount":800},"color":{"kind":"faded_color","details":"","amount":900},"fringe":{"kind":"other","details":"","amount":700},"moths":{"kind":"other","details":"","amount":600}}}
dana /disputes/70aa87dc44093e529d6c8b05afe8a478/position {"stage":{"name":"settled","at":"2027-03-01T09:00:00.404Z"},"settled":{"late":{"amount":999999999999,"basis":{"negotiated_in_round":1}},"size":{"amount":450,"basis":{"negotiated_in_round":2}},"color":{"amount":500,"basis":{"negotiated_in_round":2}},"fringe":{"amount":325,"basis":{"negotiated_in_round":2}},"moths":{"amount":575,"basis":{"negotiated_in_round":2}}},"open":[],"sealed":{"round":2,"offer":{"amounts":{"size":400,"color":500,"fringe":300,"moths":550},"packages":[["size","color"],["fringe","moths"]]}}}
loom /disputes/70aa87dc44093e529d6c8b05afe8a478/position {"stage":{"name":"settled","at":"2027-03-01T09:00:00.404Z"},"settled":{"late":{"amount":999999999999,"basis":{"negotiated_in_round":1}},"size":{"amount":450,"basis":{"negotiated_in_round":2}},"color":{"amount":500,"basis":{"negotiated_in_round":2}},"fringe":{"amount":325,"basis":{"negotiated_in_round":2}},"moths":{"amount":575,"basis":{"negotiated_in_round":2}}},"open":[],"sealed":{"round":2,"offer":{"amounts":{"size":501,"color":500,"fringe":350,"moths":600},"packages":[["color","fringe"]]}}}
loom /disputes/70aa87dc44093e529d6c8b05afe8a478/statement {"order":"Negotiated","currency":"TRY","payer":"loom","payee":"dana","settled_at":"2027-03-01T09:00:00.404Z","lines":[{"name":"late","kind":"late_delivery","claimed":1000000000000,"amount":999999999999,"basis":{"negotiated_in_round":1}},{"name":"size","kind":"wrong_size","claimed":800,"amount":450,"basis":{"negotiated_in_round":2}},{"name":"color","kind":"faded_color","claimed":900,"amount":500,"basis":{"negotiated_in_round":2}},{"name":"fringe","kind":"other","claimed":700,"amount":325,"basis":{"negotiated_in_round":2}},{"name":"moths","kind":"other","claimed":600,"amount":575,"basis":{"negotiated_in_round":2}}],"total":1000000001849}
dana /disputes/dd2952dcc6adaf3880f682db6e1ccd68 {"id":"dd2952dcc6adaf3880f682db6e1ccd68","role":"dealer","stage":{"name":"arbitrating"},"opened_at":"2027-03-01T09:00:00.413Z","order":"Silent","currency":"TRY","dealer":"dana","workshop":"loom","arbitrator":"arda","rounds":1,"round_hours":1,"claims":{"size":{"kind":"wrong_size","details":"20 cm short","amount":800},"color":{"kind":"faded_color","details":"","amount":900}}}
dana /disputes/dd2952dcc6adaf3880f682db6e1ccd68/position {"stage":{"name":"arbitrating"},"settled":{},"open":["size","color"]}
loom /disputes/dd2952dcc6adaf3880f682db6e1ccd68/position {"stage":{"name":"arbitrating"},"settled":{},"open":["size","color"],"sealed":{"round":1,"offer":{"amounts":{"size":80,"color":90},"packages":[["size","color"]]}}}
arda /disputes/dd2952dcc6adaf3880f682db6e1ccd68/docket {"final_figures":{"size":{"dealer":800,"workshop":80},"color":{"dealer":900,"workshop":90}}}
