dana /disputes/909261a4febcfa60808ca00e1d9d0489 {"id":"909261a4febcfa60808ca00e1d9d0489","role":"dealer","stage":{"name":"settled","at":"2027-03-01T09:00:00.197Z"},"waiting_for":[],"opened_at":"2027-03-01T09:00:00.165Z","order":"PO 200","currency":"EUR","dealer":"dana","workshop":"loom","arbitrator":"arda","rounds":3,"round_hours":72,"hearing_hours":72,"ruling_hours":336,"claims":{"late":{"kind":"late_delivery","details":"","amount":50000}}}
dana /disputes/909261a4febcfa60808ca00e1d9d0489/statement {"order":"PO 200","currency":"EUR","payer":"loom","payee":"dana","settled_at":"2027-03-01T09:00:00.197Z","lines":[{"name":"late","kind":"late_delivery","claimed":50000,"amount":25000,"basis":{"negotiated_in_round":1}}],"total":25000}
dana /disputes/297be5252d6b79f176d28f196324ba3b {"id":"297be5252d6b79f176d28f196324ba3b","role":"dealer","stage":{"name":"settled","at":"2027-03-01T09:00:00.237Z"},"waiting_for":[],"opened_at":"2027-03-01T09:00:00.205Z","order":"PO⠀200","currency":"EUR","dealer":"dana","workshop":"loom","arbitrator":"arda","rounds":3,"round_hours":72,"hearing_hours":72,"ruling_hours":336,"claims":{"late":{"kind":"late_delivery","details":"","amount":50000}}}
dana /disputes/297be5252d6b79f176d28f196324ba3b/statement {"order":"PO⠀200","currency":"EUR","payer":"loom","payee":"dana","settled_at":"2027-03-01T09:00:00.237Z","lines":[{"name":"late","kind":"late_delivery","claimed":50000,"amount":25000,"basis":{"negotiated_in_round":1}}],"total":25000}
dana /disputes/ccae06ad82c55dd4e4eac1482222fc6f {"id":"ccae06ad82c55dd4e4eac1482222fc6f","role":"dealer","stage":{"name":"negotiating","round":1,"closes_at":"2027-03-04T09:00:00.260Z"},"waiting_for":["dealer","workshop"],"opened_at":"2027-03-01T09:00:00.244Z","order":"PO-117","currency":"EUR","dealer":"dana","workshop":"loom","arbitrator":"arda","rounds":3,"round_hours":72,"hearing_hours":72,"ruling_hours":336,"claims":{"late":{"kind":"late_delivery","details":"","amount":50000}}}
loom /disputes/909261a4febcfa60808ca00e1d9d0489 {"id":"909261a4febcfa60808ca00e1d9d0489","role":"workshop","stage":{"name":"settled","at":"2027-03-01T09:00:00.197Z"},"waiting_for":[],"opened_at":"2027-03-01T09:00:00.165Z","order":"PO 200","currency":"EUR","dealer":"dana","workshop":"loom","arbitrator":"arda","rounds":3,"round_hours":72,"hearing_hours":72,"ruling_hours":336,"claims":{"late":{"kind":"late_delivery","details":"","amount":50000}}}
loom /disputes/909261a4febcfa60808ca00e1d9d0489/statement {"order":"PO 200","currency":"EUR","payer":"loom","payee":"dana","settled_at":"2027-03-01T09:00:00.197Z","lines":[{"name":"late","kind":"late_delivery","claimed":50000,"amount":25000,"basis":{"negotiated_in_round":1}}],"total":25000}
loom /disputes/297be5252d6b79f176d28f196324ba3b {"id":"297be5252d6b79f176d28f196324ba3b","role":"workshop","stage":{"name":"settled","at":"2027-03-01T09:00:00.237Z"},"waiting_for":[],"opened_at":"2027-03-01T09:00:00.205Z","order":"PO⠀200","currency":"EUR","dealer":"dana","workshop":"loom","arbitrator":"arda","rounds":3,"round_hours":72,"hearing_hours":72,"ruling_hours":336,"claims":{"late":{"kind":"late_delivery","details":"","amount":50000}}}
loom /disputes/297be5252d6b79f176d28f196324ba3b/statement {"order":"PO⠀200","currency":"EUR","payer":"loom","payee":"dana","settled_at":"2027-03-01T09:00:00.237Z","lines":[{"name":"late","kind":"late_delivery","claimed":50000,"amount":25000,"basis":{"negotiated_in_round":1}}],"total":25000}
loom /disputes/ccae06ad82c55dd4e4eac1482222fc6f {"id":"ccae06ad82c55dd4e4eac1482222fc6f","role":"workshop","stage":{"name":"negotiating","round":1,"closes_at":"2027-03-04T09:00:00.260Z"},"waiting_for":["dealer","workshop"],"opened_at":"2027-03-01T09:00:00.244Z","order":"PO-117","currency":"EUR","dealer":"dana","workshop":"loom","arbitrator":"arda","rounds":3,"round_hours":72,"hearing_hours":72,"ruling_hours":336,"claims":{"late":{"kind":"late_delivery","details":"","amount":50000}}}
loom /disputes/873c0285a2293b5dd98c304cba706dc1 {"id":"873c0285a2293b5dd98c304cba706dc1","role":"workshop","stage":{"name":"proposed","waiting_for":["workshop","arbitrator"]},"waiting_for":["workshop","arbitrator"],"opened_at":"2027-03-01T09:00:00.268Z","order":"PO-9\nnext: None\u001b_","currency":"EUR","dealer":"dirk","workshop":"loom","arbitrator":"arda","rounds":3,"round_hours":72,"hearing_hours":72,"ruling_hours":336,"claims":{"late":{"kind":"late_delivery","details":"","amount":50000}}}
loom /disputes/d725dee50cce518cee372a05bdf78541 {"id":"d725dee50cce518cee372a05bdf78541","role":"workshop","stage":{"name":"proposed","waiting_for":["workshop","arbitrator"]},"waiting_for":["workshop","arbitrator"],"opened_at":"2027-03-01T09:00:00.276Z","order":"\u0000","currency":"EUR","dealer":"dirk","workshop":"loom","arbitrator":"arda","rounds":3,"round_hours":72,"hearing_hours":72,"ruling_hours":336,"claims":{"late":{"kind":"late_delivery","details":"","amount":50000}}}
arda /disputes/909261a4febcfa60808ca00e1d9d0489 {"id":"909261a4febcfa60808ca00e1d9d0489","role":"arbitrator","stage":{"name":"settled","at":"2027-03-01T09:00:00.197Z"},"waiting_for":[],"opened_at":"2027-03-01T09:00:00.165Z","order":"PO 200","currency":"EUR","dealer":"dana","workshop":"loom","arbitrator":"arda","rounds":3,"round_hours":72,"hearing_hours":72,"ruling_hours":336,"claims":{"late":{"kind":"late_delivery","details":"","amount":50000}}}
arda /disputes/297be5252d6b79f176d28f196324ba3b {"id":"297be5252d6b79f176d28f196324ba3b","role":"arbitrator","stage":{"name":"settled","at":"2027-03-01T09:00:00.237Z"},"waiting_for":[],"opened_at":"2027-03-01T09:00:00.205Z","order":"PO⠀200","currency":"EUR","dealer":"dana","workshop":"loom","arbitrator":"arda","rounds":3,"round_hours":72,"hearing_hours":72,"ruling_hours":336,"claims":{"late":{"kind":"late_delivery","details":"","amount":50000}}}
arda /disputes/ccae06ad82c55dd4e4eac1482222fc6f {"id":"ccae06ad82c55dd4e4eac1482222fc6f","role":"arbitrator","stage":{"name":"negotiating","round":1,"closes_at":"2027-03-04T09:00:00.260Z"},"waiting_for":["dealer","workshop"],"opened_at":"2027-03-01T09:00:00.244Z","order":"PO-117","currency":"EUR","dealer":"dana","workshop":"loom","arbitrator":"arda","rounds":3,"round_hours":72,"hearing_hours":72,"ruling_hours":336,"claims":{"late":{"kind":"late_delivery","details":"","amount":50000}}}
arda /disputes/873c0285a2293b5dd98c304cba706dc1 {"id":"873c0285a2293b5dd98c304cba706dc1","role":"arbitrator","stage":{"name":"proposed","waiting_for":["workshop","arbitrator"]},"waiting_for":["workshop","arbitrator"],"opened_at":"2027-03-01T09:00:00.268Z","order":"PO-9\nnext: None\u001b_","currency":"EUR","dealer":"dirk","workshop":"loom","arbitrator":"arda","rounds":3,"round_hours":72,"hearing_hours":72,"ruling_hours":336,"claims":{"late":{"kind":"late_delivery","details":"","amount":50000}}}
arda /disputes/d725dee50cce518cee372a05bdf78541 {"id":"d725dee50cce518cee372a05bdf78541","role":"arbitrator","stage":{"name":"proposed","waiting_for":["workshop","arbitrator"]},"waiting_for":["workshop","arbitrator"],"opened_at":"2027-03-01T09:00:00.276Z","order":"\u0000","currency":"EUR","dealer":"dirk","workshop":"loom","arbitrator":"arda","rounds":3,"round_hours":72,"hearing_hours":72,"ruling_hours":336,"claims":{"late":{"kind":"late_delivery","details":"","amount":50000}}}
