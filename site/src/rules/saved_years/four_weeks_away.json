{"seed":90,"drafts":[
{"writer":6,"edits":{"street":"blurred","trade":"blurred","pet":"kept","trouble":"cut","temper":"blurred"},"reply":{"counsel":"bill","manner":"vicar","own_words":"Up the Rovers."},"is_by_office_boy":true},
{"writer":38,"edits":{"street":"kept","trade":"cut","pet":"kept","trouble":"kept","temper":"blurred"},"reply":{"counsel":"job","manner":"tea","own_words":"Up the Rovers."},"is_by_office_boy":true},
{"writer":12,"edits":{"street":"cut","trade":"kept","pet":"cut","trouble":"cut","temper":"cut"},"reply":{"counsel":"bill","manner":"vicar","own_words":"You only live once."},"is_by_office_boy":true},
{"writer":17,"edits":{"street":"cut","trade":"blurred","pet":"kept","trouble":"cut","temper":"cut"},"reply":{"counsel":"job","manner":"flattery","own_words":"Do not tell my mum."},"is_by_office_boy":true}
],"desk":{"is_post_read":true,"work":[[{"issue":{"seed":90,"week":5},"writer":24},{"edits":{"street":"cut","trade":"kept","pet":"kept","trouble":"kept","temper":"kept"},"own_words":""}]],"edits":{"street":"kept","trade":"kept","pet":"kept","trouble":"kept","temper":"kept"},"own_words":""}}
