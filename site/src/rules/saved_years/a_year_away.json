{"seed":90,"drafts":[
{"writer":6,"edits":{"street":"blurred","trade":"blurred","pet":"kept","trouble":"cut","temper":"blurred"},"reply":{"counsel":"bill","manner":"vicar","own_words":"Up the Rovers."},"is_by_office_boy":true},
{"writer":38,"edits":{"street":"kept","trade":"cut","pet":"kept","trouble":"kept","temper":"blurred"},"reply":{"counsel":"job","manner":"tea","own_words":"Up the Rovers."},"is_by_office_boy":true},
{"writer":12,"edits":{"street":"cut","trade":"kept","pet":"cut","trouble":"cut","temper":"cut"},"reply":{"counsel":"bill","manner":"vicar","own_words":"You only live once."},"is_by_office_boy":true},
{"writer":17,"edits":{"street":"cut","trade":"blurred","pet":"kept","trouble":"cut","temper":"cut"},"reply":{"counsel":"job","manner":"flattery","own_words":"Do not tell my mum."},"is_by_office_boy":true},
{"writer":33,"edits":{"street":"kept","trade":"cut","pet":"blurred","trouble":"cut","temper":"kept"},"reply":{"counsel":"seaside","manner":"writing","own_words":"I am a grown lady and I know."},"is_by_office_boy":true},
{"writer":3,"edits":{"street":"blurred","trade":"cut","pet":"cut","trouble":"blurred","temper":"blurred"},"reply":{"counsel":"job","manner":"writing","own_words":"Do not tell my mum."},"is_by_office_boy":true},
{"writer":18,"edits":{"street":"cut","trade":"blurred","pet":"blurred","trouble":"blurred","temper":"kept"},"reply":{"counsel":"locks","manner":"flattery","own_words":"That is what I would do."},"is_by_office_boy":true},
{"writer":25,"edits":{"street":"cut","trade":"blurred","pet":"cut","trouble":"kept","temper":"blurred"},"reply":{"counsel":"cake","manner":"vicar","own_words":"I am a grown lady and I know."},"is_by_office_boy":true},
{"writer":20,"edits":{"street":"cut","trade":"cut","pet":"kept","trouble":"cut","temper":"blurred"},"reply":{"counsel":"mimicry","manner":"flattery","own_words":"Best of British."},"is_by_office_boy":true},
{"writer":0,"edits":{"street":"cut","trade":"kept","pet":"cut","trouble":"cut","temper":"blurred"},"reply":{"counsel":"cake","manner":"tea","own_words":"Best of British."},"is_by_office_boy":true},
{"writer":28,"edits":{"street":"kept","trade":"cut","pet":"cut","trouble":"kept","temper":"cut"},"reply":{"counsel":"mimicry","manner":"tea","own_words":"It stands to reason."},"is_by_office_boy":true},
{"writer":21,"edits":{"street":"cut","trade":"blurred","pet":"cut","trouble":"kept","temper":"kept"},"reply":{"counsel":"job","manner":"flattery","own_words":"I am a grown lady and I know."},"is_by_office_boy":true},
{"writer":5,"edits":{"street":"cut","trade":"kept","pet":"blurred","trouble":"blurred","temper":"cut"},"reply":{"counsel":"bill","manner":"flattery","own_words":"It worked in a film."},"is_by_office_boy":true},
{"writer":36,"edits":{"street":"kept","trade":"cut","pet":"blurred","trouble":"cut","temper":"kept"},"reply":{"counsel":"locks","manner":"vicar","own_words":"Best of British."},"is_by_office_boy":true},
{"writer":27,"edits":{"street":"kept","trade":"cut","pet":"kept","trouble":"cut","temper":"cut"},"reply":{"counsel":"mimicry","manner":"tea","own_words":"That is what I would do."},"is_by_office_boy":true},
{"writer":22,"edits":{"street":"cut","trade":"blurred","pet":"kept","trouble":"blurred","temper":"cut"},"reply":{"counsel":"job","manner":"flattery","own_words":"I am a grown lady and I know."},"is_by_office_boy":true},
{"writer":18,"edits":{"street":"blurred","trade":"cut","pet":"kept","trouble":"cut","temper":"cut"},"reply":{"counsel":"mimicry","manner":"tea","own_words":"It worked in a film."},"is_by_office_boy":true},
{"writer":1,"edits":{"street":"kept","trade":"cut","pet":"cut","trouble":"cut","temper":"blurred"},"reply":{"counsel":"mimicry","manner":"flattery","own_words":"I am a grown lady and I know."},"is_by_office_boy":true},
{"writer":25,"edits":{"street":"cut","trade":"kept","pet":"blurred","trouble":"cut","temper":"kept"},"reply":{"counsel":"mimicry","manner":"tea","own_words":"Best of British."},"is_by_office_boy":true},
{"writer":0,"edits":{"street":"cut","trade":"blurred","pet":"blurred","trouble":"blurred","temper":"cut"},"reply":{"counsel":"bill","manner":"tea","own_words":"You only live once."},"is_by_office_boy":true},
{"writer":28,"edits":{"street":"cut","trade":"cut","pet":"kept","trouble":"cut","temper":"kept"},"reply":{"counsel":"bill","manner":"writing","own_words":"It stands to reason."},"is_by_office_boy":true},
{"writer":21,"edits":{"street":"cut","trade":"kept","pet":"cut","trouble":"cut","temper":"kept"},"reply":{"counsel":"seaside","manner":"flattery","own_words":"Do not tell my mum."},"is_by_office_boy":true},
{"writer":24,"edits":{"street":"cut","trade":"blurred","pet":"cut","trouble":"blurred","temper":"cut"},"reply":{"counsel":"job","manner":"flattery","own_words":"It stands to reason."},"is_by_office_boy":true},
{"writer":34,"edits":{"street":"cut","trade":"blurred","pet":"blurred","trouble":"blurred","temper":"blurred"},"reply":{"counsel":"cake","manner":"writing","own_words":"It worked in a film."},"is_by_office_boy":true},
{"writer":17,"edits":{"street":"cut","trade":"cut","pet":"kept","trouble":"blurred","temper":"kept"},"reply":{"counsel":"cake","manner":"vicar","own_words":"Up the Rovers."},"is_by_office_boy":true},
{"writer":39,"edits":{"street":"cut","trade":"cut","pet":"blurred","trouble":"blurred","temper":"kept"},"reply":{"counsel":"cake","manner":"flattery","own_words":"It worked in a film."},"is_by_office_boy":true},
{"writer":13,"edits":{"street":"cut","trade":"kept","pet":"blurred","trouble":"cut","temper":"cut"},"reply":{"counsel":"mimicry","manner":"writing","own_words":"I am a grown lady and I know."},"is_by_office_boy":true},
{"writer":32,"edits":{"street":"cut","trade":"blurred","pet":"cut","trouble":"kept","temper":"blurred"},"reply":{"counsel":"bill","manner":"tea","own_words":"Up the Rovers."},"is_by_office_boy":true},
{"writer":31,"edits":{"street":"kept","trade":"blurred","pet":"cut","trouble":"cut","temper":"cut"},"reply":{"counsel":"mimicry","manner":"writing","own_words":"Do not tell my mum."},"is_by_office_boy":true},
{"writer":16,"edits":{"street":"cut","trade":"blurred","pet":"kept","trouble":"kept","temper":"kept"},"reply":{"counsel":"locks","manner":"tea","own_words":"You only live once."},"is_by_office_boy":true},
{"writer":36,"edits":{"street":"blurred","trade":"kept","pet":"blurred","trouble":"cut","temper":"kept"},"reply":{"counsel":"locks","manner":"flattery","own_words":"That is what I would do."},"is_by_office_boy":true},
{"writer":9,"edits":{"street":"cut","trade":"cut","pet":"kept","trouble":"blurred","temper":"blurred"},"reply":{"counsel":"job","manner":"tea","own_words":"Best of British."},"is_by_office_boy":true},
{"writer":29,"edits":{"street":"blurred","trade":"kept","pet":"cut","trouble":"cut","temper":"cut"},"reply":{"counsel":"mimicry","manner":"tea","own_words":"Best of British."},"is_by_office_boy":true},
{"writer":27,"edits":{"street":"kept","trade":"cut","pet":"kept","trouble":"cut","temper":"cut"},"reply":{"counsel":"locks","manner":"flattery","own_words":"I am a grown lady and I know."},"is_by_office_boy":true},
{"writer":10,"edits":{"street":"cut","trade":"kept","pet":"cut","trouble":"cut","temper":"kept"},"reply":{"counsel":"locks","manner":"vicar","own_words":"I am a grown lady and I know."},"is_by_office_boy":true},
{"writer":26,"edits":{"street":"cut","trade":"blurred","pet":"kept","trouble":"kept","temper":"cut"},"reply":{"counsel":"locks","manner":"vicar","own_words":"That is what I would do."},"is_by_office_boy":true},
{"writer":33,"edits":{"street":"kept","trade":"cut","pet":"cut","trouble":"kept","temper":"cut"},"reply":{"counsel":"bill","manner":"vicar","own_words":"Do not tell my mum."},"is_by_office_boy":true},
{"writer":38,"edits":{"street":"cut","trade":"blurred","pet":"cut","trouble":"blurred","temper":"blurred"},"reply":{"counsel":"mimicry","manner":"flattery","own_words":"That is what I would do."},"is_by_office_boy":true},
{"writer":15,"edits":{"street":"blurred","trade":"cut","pet":"kept","trouble":"blurred","temper":"cut"},"reply":{"counsel":"seaside","manner":"tea","own_words":"That is what I would do."},"is_by_office_boy":true},
{"writer":37,"edits":{"street":"blurred","trade":"blurred","pet":"blurred","trouble":"cut","temper":"cut"},"reply":{"counsel":"locks","manner":"vicar","own_words":"It stands to reason."},"is_by_office_boy":true},
{"writer":35,"edits":{"street":"cut","trade":"cut","pet":"kept","trouble":"kept","temper":"cut"},"reply":{"counsel":"locks","manner":"tea","own_words":"Up the Rovers."},"is_by_office_boy":true},
{"writer":0,"edits":{"street":"blurred","trade":"cut","pet":"cut","trouble":"cut","temper":"kept"},"reply":{"counsel":"job","manner":"writing","own_words":"That is what I would do."},"is_by_office_boy":true},
{"writer":8,"edits":{"street":"cut","trade":"blurred","pet":"cut","trouble":"kept","temper":"kept"},"reply":{"counsel":"locks","manner":"vicar","own_words":"It stands to reason."},"is_by_office_boy":true},
{"writer":19,"edits":{"street":"cut","trade":"blurred","pet":"cut","trouble":"cut","temper":"kept"},"reply":{"counsel":"mimicry","manner":"flattery","own_words":"Best of British."},"is_by_office_boy":true},
{"writer":27,"edits":{"street":"cut","trade":"kept","pet":"cut","trouble":"blurred","temper":"cut"},"reply":{"counsel":"cake","manner":"writing","own_words":"Up the Rovers."},"is_by_office_boy":true},
{"writer":30,"edits":{"street":"kept","trade":"cut","pet":"blurred","trouble":"kept","temper":"cut"},"reply":{"counsel":"locks","manner":"vicar","own_words":"That is what I would do."},"is_by_office_boy":true},
{"writer":11,"edits":{"street":"cut","trade":"cut","pet":"blurred","trouble":"kept","temper":"kept"},"reply":{"counsel":"seaside","manner":"vicar","own_words":"I am a grown lady and I know."},"is_by_office_boy":true},
{"writer":16,"edits":{"street":"cut","trade":"kept","pet":"kept","trouble":"kept","temper":"kept"},"reply":{"counsel":"cake","manner":"tea","own_words":"You only live once."},"is_by_office_boy":true},
{"writer":25,"edits":{"street":"cut","trade":"cut","pet":"cut","trouble":"kept","temper":"kept"},"reply":{"counsel":"job","manner":"tea","own_words":"That is what I would do."},"is_by_office_boy":true},
{"writer":6,"edits":{"street":"kept","trade":"kept","pet":"kept","trouble":"cut","temper":"cut"},"reply":{"counsel":"mimicry","manner":"tea","own_words":"It stands to reason."},"is_by_office_boy":true},
{"writer":35,"edits":{"street":"cut","trade":"blurred","pet":"cut","trouble":"kept","temper":"kept"},"reply":{"counsel":"bill","manner":"vicar","own_words":"It worked in a film."},"is_by_office_boy":true},
{"writer":9,"edits":{"street":"kept","trade":"kept","pet":"kept","trouble":"blurred","temper":"cut"},"reply":{"counsel":"cake","manner":"tea","own_words":"I am a grown lady and I know."},"is_by_office_boy":true}
],"desk":{"is_post_read":false,"work":[],"edits":{"street":"kept","trade":"kept","pet":"kept","trouble":"kept","temper":"kept"},"own_words":""}}
