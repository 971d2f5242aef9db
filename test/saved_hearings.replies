dana /disputes/e949ff754fbf13190db823a71f2ec5f7 {"id":"e949ff754fbf13190db823a71f2ec5f7","role":"dealer","stage":{"name":"negotiating","round":1,"closes_at":"2027-03-04T09:00:00.156Z"},"opened_at":"2027-03-01T09:00:00.140Z","order":"Sealed","currency":"EUR","dealer":"dana","workshop":"loom","arbitrator":"arda","rounds":1,"round_hours":72,"hearing_hours":72,"ruling_hours":336,"claims":{"late":{"kind":"late_delivery","details":"","amount":50000},"size":{"kind":"wrong_size","details":"","amount":80000},"color":{"kind":"faded_color","details":"","amount":90000}}}
dana /disputes/e949ff754fbf13190db823a71f2ec5f7/position {"stage":{"name":"negotiating","round":1,"closes_at":"2027-03-04T09:00:00.156Z"},"settled":{},"open":["late","size","color"],"sealed":{"round":1,"offer":{"amounts":{"late":20000,"size":40000,"color":70000},"packages":[]}},"arguments":{}}
loom /disputes/e949ff754fbf13190db823a71f2ec5f7 {"id":"e949ff754fbf13190db823a71f2ec5f7","role":"workshop","stage":{"name":"negotiating","round":1,"closes_at":"2027-03-04T09:00:00.156Z"},"opened_at":"2027-03-01T09:00:00.140Z","order":"Sealed","currency":"EUR","dealer":"dana","workshop":"loom","arbitrator":"arda","rounds":1,"round_hours":72,"hearing_hours":72,"ruling_hours":336,"claims":{"late":{"kind":"late_delivery","details":"","amount":50000},"size":{"kind":"wrong_size","details":"","amount":80000},"color":{"kind":"faded_color","details":"","amount":90000}}}
loom /disputes/e949ff754fbf13190db823a71f2ec5f7/position {"stage":{"name":"negotiating","round":1,"closes_at":"2027-03-04T09:00:00.156Z"},"settled":{},"open":["late","size","color"],"arguments":{}}
arda /disputes/e949ff754fbf13190db823a71f2ec5f7 {"id":"e949ff754fbf13190db823a71f2ec5f7","role":"arbitrator","stage":{"name":"negotiating","round":1,"closes_at":"2027-03-04T09:00:00.156Z"},"opened_at":"2027-03-01T09:00:00.140Z","order":"Sealed","currency":"EUR","dealer":"dana","workshop":"loom","arbitrator":"arda","rounds":1,"round_hours":72,"hearing_hours":72,"ruling_hours":336,"claims":{"late":{"kind":"late_delivery","details":"","amount":50000},"size":{"kind":"wrong_size","details":"","amount":80000},"color":{"kind":"faded_color","details":"","amount":90000}}}
dana /disputes/60808ca00e1d9d0489e04dffaa30bb50 {"id":"60808ca00e1d9d0489e04dffaa30bb50","role":"dealer","stage":{"name":"hearing","closes_at":"2027-03-04T09:00:01.205Z"},"opened_at":"2027-03-01T09:00:01.173Z","order":"Hearing","currency":"EUR","dealer":"dana","workshop":"loom","arbitrator":"arda","rounds":1,"round_hours":72,"hearing_hours":72,"ruling_hours":336,"claims":{"late":{"kind":"late_delivery","details":"","amount":50000},"size":{"kind":"wrong_size","details":"","amount":80000},"color":{"kind":"faded_color","details":"","amount":90000}}}
dana /disputes/60808ca00e1d9d0489e04dffaa30bb50/position {"stage":{"name":"hearing","closes_at":"2027-03-04T09:00:01.205Z"},"settled":{"late":{"amount":25000,"basis":{"negotiated_in_round":1}}},"open":["size","color"],"sealed":{"round":1,"offer":{"amounts":{"late":20000,"size":40000,"color":70000},"packages":[]}},"arguments":{}}
loom /disputes/60808ca00e1d9d0489e04dffaa30bb50 {"id":"60808ca00e1d9d0489e04dffaa30bb50","role":"workshop","stage":{"name":"hearing","closes_at":"2027-03-04T09:00:01.205Z"},"opened_at":"2027-03-01T09:00:01.173Z","order":"Hearing","currency":"EUR","dealer":"dana","workshop":"loom","arbitrator":"arda","rounds":1,"round_hours":72,"hearing_hours":72,"ruling_hours":336,"claims":{"late":{"kind":"late_delivery","details":"","amount":50000},"size":{"kind":"wrong_size","details":"","amount":80000},"color":{"kind":"faded_color","details":"","amount":90000}}}
loom /disputes/60808ca00e1d9d0489e04dffaa30bb50/position {"stage":{"name":"hearing","closes_at":"2027-03-04T09:00:01.205Z"},"settled":{"late":{"amount":25000,"basis":{"negotiated_in_round":1}}},"open":["size","color"],"sealed":{"round":1,"offer":{"amounts":{"late":30000,"size":35000,"color":10000},"packages":[]}},"arguments":{}}
arda /disputes/60808ca00e1d9d0489e04dffaa30bb50 {"id":"60808ca00e1d9d0489e04dffaa30bb50","role":"arbitrator","stage":{"name":"hearing","closes_at":"2027-03-04T09:00:01.205Z"},"opened_at":"2027-03-01T09:00:01.173Z","order":"Hearing","currency":"EUR","dealer":"dana","workshop":"loom","arbitrator":"arda","rounds":1,"round_hours":72,"hearing_hours":72,"ruling_hours":336,"claims":{"late":{"kind":"late_delivery","details":"","amount":50000},"size":{"kind":"wrong_size","details":"","amount":80000},"color":{"kind":"faded_color","details":"","amount":90000}}}
dana /disputes/c5213021df456ecc775f506f2f80938c {"id":"c5213021df456ecc775f506f2f80938c","role":"dealer","stage":{"name":"arbitrating"},"opened_at":"2027-03-01T09:00:02.213Z","order":"Heard","currency":"EUR","dealer":"dana","workshop":"loom","arbitrator":"arda","rounds":1,"round_hours":72,"hearing_hours":72,"ruling_hours":336,"claims":{"late":{"kind":"late_delivery","details":"","amount":50000},"size":{"kind":"wrong_size","details":"","amount":80000},"color":{"kind":"faded_color","details":"","amount":90000}}}
dana /disputes/c5213021df456ecc775f506f2f80938c/position {"stage":{"name":"arbitrating"},"settled":{"late":{"amount":25000,"basis":{"negotiated_in_round":1}}},"open":["size","color"],"sealed":{"round":1,"offer":{"amounts":{"late":20000,"size":40000,"color":70000},"packages":[]}},"arguments":{"dealer":{"size":"20 cm short","color":"It has turned pink"},"workshop":{"size":"Within the 3% that the order allows"}}}
loom /disputes/c5213021df456ecc775f506f2f80938c {"id":"c5213021df456ecc775f506f2f80938c","role":"workshop","stage":{"name":"arbitrating"},"opened_at":"2027-03-01T09:00:02.213Z","order":"Heard","currency":"EUR","dealer":"dana","workshop":"loom","arbitrator":"arda","rounds":1,"round_hours":72,"hearing_hours":72,"ruling_hours":336,"claims":{"late":{"kind":"late_delivery","details":"","amount":50000},"size":{"kind":"wrong_size","details":"","amount":80000},"color":{"kind":"faded_color","details":"","amount":90000}}}
loom /disputes/c5213021df456ecc775f506f2f80938c/position {"stage":{"name":"arbitrating"},"settled":{"late":{"amount":25000,"basis":{"negotiated_in_round":1}}},"open":["size","color"],"sealed":{"round":1,"offer":{"amounts":{"late":30000,"size":35000,"color":10000},"packages":[]}},"arguments":{"dealer":{"size":"20 cm short","color":"It has turned pink"},"workshop":{"size":"Within the 3% that the order allows"}}}
arda /disputes/c5213021df456ecc775f506f2f80938c {"id":"c5213021df456ecc775f506f2f80938c","role":"arbitrator","stage":{"name":"arbitrating"},"opened_at":"2027-03-01T09:00:02.213Z","order":"Heard","currency":"EUR","dealer":"dana","workshop":"loom","arbitrator":"arda","rounds":1,"round_hours":72,"hearing_hours":72,"ruling_hours":336,"claims":{"late":{"kind":"late_delivery","details":"","amount":50000},"size":{"kind":"wrong_size","details":"","amount":80000},"color":{"kind":"faded_color","details":"","amount":90000}}}
arda /disputes/c5213021df456ecc775f506f2f80938c/docket {"final_figures":{"size":{"dealer":40000,"workshop":35000},"color":{"dealer":70000,"workshop":10000}},"arguments":{"dealer":{"size":"20 cm short","color":"It has turned pink"},"workshop":{"size":"Within the 3% that the order allows"}}}
dana /disputes/8cee372a05bdf78541b5c4c017661370 {"id":"8cee372a05bdf78541b5c4c017661370","role":"dealer","stage":{"name":"settled","at":"2027-03-01T09:00:03.323Z"},"opened_at":"2027-03-01T09:00:03.268Z","order":"Ruled","currency":"EUR","dealer":"dana","workshop":"loom","arbitrator":"arda","rounds":1,"round_hours":72,"hearing_hours":72,"ruling_hours":336,"claims":{"late":{"kind":"late_delivery","details":"","amount":50000},"size":{"kind":"wrong_size","details":"","amount":80000},"color":{"kind":"faded_color","details":"","amount":90000}}}
dana /disputes/8cee372a05bdf78541b5c4c017661370/position {"stage":{"name":"settled","at":"2027-03-01T09:00:03.323Z"},"settled":{"late":{"amount":25000,"basis":{"negotiated_in_round":1}},"size":{"amount":35000,"basis":{"final_figure_of":"workshop"}},"color":{"amount":70000,"basis":{"final_figure_of":"dealer"}}},"open":[],"sealed":{"round":1,"offer":{"amounts":{"late":20000,"size":40000,"color":70000},"packages":[]}},"arguments":{"dealer":{"size":"20 cm short","color":"It has turned pink"},"workshop":{"size":"Within the 3% that the order allows"}}}
dana /disputes/8cee372a05bdf78541b5c4c017661370/statement {"order":"Ruled","currency":"EUR","payer":"loom","payee":"dana","settled_at":"2027-03-01T09:00:03.323Z","lines":[{"name":"late","kind":"late_delivery","claimed":50000,"amount":25000,"basis":{"negotiated_in_round":1}},{"name":"size","kind":"wrong_size","claimed":80000,"amount":35000,"basis":{"final_figure_of":"workshop"}},{"name":"color","kind":"faded_color","claimed":90000,"amount":70000,"basis":{"final_figure_of":"dealer"},"reason":"The sample is two shades darker"}],"total":130000,"ruled_by":"arda"}
loom /disputes/8cee372a05bdf78541b5c4c017661370 {"id":"8cee372a05bdf78541b5c4c017661370","role":"workshop","stage":{"name":"settled","at":"2027-03-01T09:00:03.323Z"},"opened_at":"2027-03-01T09:00:03.268Z","order":"Ruled","currency":"EUR","dealer":"dana","workshop":"loom","arbitrator":"arda","rounds":1,"round_hours":72,"hearing_hours":72,"ruling_hours":336,"claims":{"late":{"kind":"late_delivery","details":"","amount":50000},"size":{"kind":"wrong_size","details":"","amount":80000},"color":{"kind":"faded_color","details":"","amount":90000}}}
loom /disputes/8cee372a05bdf78541b5c4c017661370/position {"stage":{"name":"settled","at":"2027-03-01T09:00:03.323Z"},"settled":{"late":{"amount":25000,"basis":{"negotiated_in_round":1}},"size":{"amount":35000,"basis":{"final_figure_of":"workshop"}},"color":{"amount":70000,"basis":{"final_figure_of":"dealer"}}},"open":[],"sealed":{"round":1,"offer":{"amounts":{"late":30000,"size":35000,"color":10000},"packages":[]}},"arguments":{"dealer":{"size":"20 cm short","color":"It has turned pink"},"workshop":{"size":"Within the 3% that the order allows"}}}
loom /disputes/8cee372a05bdf78541b5c4c017661370/statement {"order":"Ruled","currency":"EUR","payer":"loom","payee":"dana","settled_at":"2027-03-01T09:00:03.323Z","lines":[{"name":"late","kind":"late_delivery","claimed":50000,"amount":25000,"basis":{"negotiated_in_round":1}},{"name":"size","kind":"wrong_size","claimed":80000,"amount":35000,"basis":{"final_figure_of":"workshop"}},{"name":"color","kind":"faded_color","claimed":90000,"amount":70000,"basis":{"final_figure_of":"dealer"},"reason":"The sample is two shades darker"}],"total":130000,"ruled_by":"arda"}
arda /disputes/8cee372a05bdf78541b5c4c017661370 {"id":"8cee372a05bdf78541b5c4c017661370","role":"arbitrator","stage":{"name":"settled","at":"2027-03-01T09:00:03.323Z"},"opened_at":"2027-03-01T09:00:03.268Z","order":"Ruled","currency":"EUR","dealer":"dana","workshop":"loom","arbitrator":"arda","rounds":1,"round_hours":72,"hearing_hours":72,"ruling_hours":336,"claims":{"late":{"kind":"late_delivery","details":"","amount":50000},"size":{"kind":"wrong_size","details":"","amount":80000},"color":{"kind":"faded_color","details":"","amount":90000}}}
