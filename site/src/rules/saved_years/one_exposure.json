{"seed":90,"drafts":[
{"writer":35,"edits":{"street":"kept","trade":"kept","pet":"kept","trouble":"kept","temper":"kept"},"reply":{"counsel":"bill","manner":"flattery","own_words":""},"is_by_office_boy":false},
{"writer":38,"edits":{"street":"cut","trade":"cut","pet":"cut","trouble":"kept","temper":"kept"},"reply":{"counsel":"bill","manner":"flattery","own_words":""},"is_by_office_boy":false},
{"writer":5,"edits":{"street":"cut","trade":"cut","pet":"cut","trouble":"kept","temper":"kept"},"reply":{"counsel":"bill","manner":"flattery","own_words":""},"is_by_office_boy":false},
{"writer":28,"edits":{"street":"cut","trade":"cut","pet":"cut","trouble":"kept","temper":"kept"},"reply":{"counsel":"bill","manner":"flattery","own_words":""},"is_by_office_boy":false},
{"writer":34,"edits":{"street":"cut","trade":"cut","pet":"cut","trouble":"kept","temper":"kept"},"reply":{"counsel":"bill","manner":"flattery","own_words":""},"is_by_office_boy":false},
{"writer":31,"edits":{"street":"cut","trade":"cut","pet":"cut","trouble":"kept","temper":"kept"},"reply":{"counsel":"bill","manner":"flattery","own_words":""},"is_by_office_boy":false},
{"writer":18,"edits":{"street":"cut","trade":"cut","pet":"cut","trouble":"kept","temper":"kept"},"reply":{"counsel":"bill","manner":"flattery","own_words":""},"is_by_office_boy":false},
{"writer":14,"edits":{"street":"cut","trade":"cut","pet":"cut","trouble":"kept","temper":"kept"},"reply":{"counsel":"bill","manner":"flattery","own_words":""},"is_by_office_boy":false},
{"writer":1,"edits":{"street":"cut","trade":"cut","pet":"cut","trouble":"kept","temper":"kept"},"reply":{"counsel":"bill","manner":"flattery","own_words":""},"is_by_office_boy":false},
{"writer":37,"edits":{"street":"cut","trade":"cut","pet":"cut","trouble":"kept","temper":"kept"},"reply":{"counsel":"bill","manner":"flattery","own_words":""},"is_by_office_boy":false},
{"writer":32,"edits":{"street":"cut","trade":"cut","pet":"cut","trouble":"kept","temper":"kept"},"reply":{"counsel":"bill","manner":"flattery","own_words":""},"is_by_office_boy":false},
{"writer":22,"edits":{"street":"cut","trade":"cut","pet":"cut","trouble":"kept","temper":"kept"},"reply":{"counsel":"bill","manner":"flattery","own_words":""},"is_by_office_boy":false},
{"writer":29,"edits":{"street":"cut","trade":"cut","pet":"cut","trouble":"kept","temper":"kept"},"reply":{"counsel":"bill","manner":"flattery","own_words":""},"is_by_office_boy":false},
{"writer":12,"edits":{"street":"cut","trade":"cut","pet":"cut","trouble":"kept","temper":"kept"},"reply":{"counsel":"bill","manner":"flattery","own_words":""},"is_by_office_boy":false},
{"writer":3,"edits":{"street":"cut","trade":"cut","pet":"cut","trouble":"kept","temper":"kept"},"reply":{"counsel":"bill","manner":"flattery","own_words":""},"is_by_office_boy":false},
{"writer":26,"edits":{"street":"cut","trade":"cut","pet":"cut","trouble":"kept","temper":"kept"},"reply":{"counsel":"bill","manner":"flattery","own_words":""},"is_by_office_boy":false},
{"writer":23,"edits":{"street":"cut","trade":"cut","pet":"cut","trouble":"kept","temper":"kept"},"reply":{"counsel":"bill","manner":"flattery","own_words":""},"is_by_office_boy":false},
{"writer":6,"edits":{"street":"cut","trade":"cut","pet":"cut","trouble":"kept","temper":"kept"},"reply":{"counsel":"bill","manner":"flattery","own_words":""},"is_by_office_boy":false},
{"writer":20,"edits":{"street":"cut","trade":"cut","pet":"cut","trouble":"kept","temper":"kept"},"reply":{"counsel":"bill","manner":"flattery","own_words":""},"is_by_office_boy":false},
{"writer":32,"edits":{"street":"cut","trade":"cut","pet":"cut","trouble":"kept","temper":"kept"},"reply":{"counsel":"bill","manner":"flattery","own_words":""},"is_by_office_boy":false},
{"writer":36,"edits":{"street":"cut","trade":"cut","pet":"cut","trouble":"kept","temper":"kept"},"reply":{"counsel":"bill","manner":"flattery","own_words":""},"is_by_office_boy":false},
{"writer":7,"edits":{"street":"cut","trade":"cut","pet":"cut","trouble":"kept","temper":"kept"},"reply":{"counsel":"bill","manner":"flattery","own_words":""},"is_by_office_boy":false},
{"writer":12,"edits":{"street":"cut","trade":"cut","pet":"cut","trouble":"kept","temper":"kept"},"reply":{"counsel":"bill","manner":"flattery","own_words":""},"is_by_office_boy":false},
{"writer":9,"edits":{"street":"cut","trade":"cut","pet":"cut","trouble":"kept","temper":"kept"},"reply":{"counsel":"bill","manner":"flattery","own_words":""},"is_by_office_boy":false},
{"writer":16,"edits":{"street":"cut","trade":"cut","pet":"cut","trouble":"kept","temper":"kept"},"reply":{"counsel":"bill","manner":"flattery","own_words":""},"is_by_office_boy":false},
{"writer":23,"edits":{"street":"cut","trade":"cut","pet":"cut","trouble":"kept","temper":"kept"},"reply":{"counsel":"bill","manner":"flattery","own_words":""},"is_by_office_boy":false},
{"writer":24,"edits":{"street":"cut","trade":"cut","pet":"cut","trouble":"kept","temper":"kept"},"reply":{"counsel":"bill","manner":"flattery","own_words":""},"is_by_office_boy":false},
{"writer":32,"edits":{"street":"cut","trade":"cut","pet":"cut","trouble":"kept","temper":"kept"},"reply":{"counsel":"bill","manner":"flattery","own_words":""},"is_by_office_boy":false},
{"writer":4,"edits":{"street":"cut","trade":"cut","pet":"cut","trouble":"kept","temper":"kept"},"reply":{"counsel":"bill","manner":"flattery","own_words":""},"is_by_office_boy":false},
{"writer":29,"edits":{"street":"cut","trade":"cut","pet":"cut","trouble":"kept","temper":"kept"},"reply":{"counsel":"bill","manner":"flattery","own_words":""},"is_by_office_boy":false},
{"writer":30,"edits":{"street":"cut","trade":"cut","pet":"cut","trouble":"kept","temper":"kept"},"reply":{"counsel":"bill","manner":"flattery","own_words":""},"is_by_office_boy":false},
{"writer":33,"edits":{"street":"cut","trade":"cut","pet":"cut","trouble":"kept","temper":"kept"},"reply":{"counsel":"bill","manner":"flattery","own_words":""},"is_by_office_boy":false},
{"writer":16,"edits":{"street":"cut","trade":"cut","pet":"cut","trouble":"kept","temper":"kept"},"reply":{"counsel":"bill","manner":"flattery","own_words":""},"is_by_office_boy":false},
{"writer":7,"edits":{"street":"cut","trade":"cut","pet":"cut","trouble":"kept","temper":"kept"},"reply":{"counsel":"bill","manner":"flattery","own_words":""},"is_by_office_boy":false},
{"writer":23,"edits":{"street":"cut","trade":"cut","pet":"cut","trouble":"kept","temper":"kept"},"reply":{"counsel":"bill","manner":"flattery","own_words":""},"is_by_office_boy":false},
{"writer":15,"edits":{"street":"cut","trade":"cut","pet":"cut","trouble":"kept","temper":"kept"},"reply":{"counsel":"bill","manner":"flattery","own_words":""},"is_by_office_boy":false},
{"writer":32,"edits":{"street":"cut","trade":"cut","pet":"cut","trouble":"kept","temper":"kept"},"reply":{"counsel":"bill","manner":"flattery","own_words":""},"is_by_office_boy":false},
{"writer":13,"edits":{"street":"cut","trade":"cut","pet":"cut","trouble":"kept","temper":"kept"},"reply":{"counsel":"bill","manner":"flattery","own_words":""},"is_by_office_boy":false},
{"writer":19,"edits":{"street":"cut","trade":"cut","pet":"cut","trouble":"kept","temper":"kept"},"reply":{"counsel":"bill","manner":"flattery","own_words":""},"is_by_office_boy":false},
{"writer":29,"edits":{"street":"cut","trade":"cut","pet":"cut","trouble":"kept","temper":"kept"},"reply":{"counsel":"bill","manner":"flattery","own_words":""},"is_by_office_boy":false},
{"writer":34,"edits":{"street":"cut","trade":"cut","pet":"cut","trouble":"kept","temper":"kept"},"reply":{"counsel":"bill","manner":"flattery","own_words":""},"is_by_office_boy":false},
{"writer":30,"edits":{"street":"cut","trade":"cut","pet":"cut","trouble":"kept","temper":"kept"},"reply":{"counsel":"bill","manner":"flattery","own_words":""},"is_by_office_boy":false},
{"writer":33,"edits":{"street":"cut","trade":"cut","pet":"cut","trouble":"kept","temper":"kept"},"reply":{"counsel":"bill","manner":"flattery","own_words":""},"is_by_office_boy":false},
{"writer":21,"edits":{"street":"cut","trade":"cut","pet":"cut","trouble":"kept","temper":"kept"},"reply":{"counsel":"bill","manner":"flattery","own_words":""},"is_by_office_boy":false},
{"writer":23,"edits":{"street":"cut","trade":"cut","pet":"cut","trouble":"kept","temper":"kept"},"reply":{"counsel":"bill","manner":"flattery","own_words":""},"is_by_office_boy":false},
{"writer":37,"edits":{"street":"cut","trade":"cut","pet":"cut","trouble":"kept","temper":"kept"},"reply":{"counsel":"bill","manner":"flattery","own_words":""},"is_by_office_boy":false},
{"writer":32,"edits":{"street":"cut","trade":"cut","pet":"cut","trouble":"kept","temper":"kept"},"reply":{"counsel":"bill","manner":"flattery","own_words":""},"is_by_office_boy":false},
{"writer":5,"edits":{"street":"cut","trade":"cut","pet":"cut","trouble":"kept","temper":"kept"},"reply":{"counsel":"bill","manner":"flattery","own_words":""},"is_by_office_boy":false},
{"writer":19,"edits":{"street":"cut","trade":"cut","pet":"cut","trouble":"kept","temper":"kept"},"reply":{"counsel":"bill","manner":"flattery","own_words":""},"is_by_office_boy":false},
{"writer":7,"edits":{"street":"cut","trade":"cut","pet":"cut","trouble":"kept","temper":"kept"},"reply":{"counsel":"bill","manner":"flattery","own_words":""},"is_by_office_boy":false},
{"writer":12,"edits":{"street":"cut","trade":"cut","pet":"cut","trouble":"kept","temper":"kept"},"reply":{"counsel":"bill","manner":"flattery","own_words":""},"is_by_office_boy":false},
{"writer":20,"edits":{"street":"cut","trade":"cut","pet":"cut","trouble":"kept","temper":"kept"},"reply":{"counsel":"bill","manner":"flattery","own_words":""},"is_by_office_boy":false}
],"desk":{"is_post_read":false,"edits":{"street":"kept","trade":"kept","pet":"kept","trouble":"kept","temper":"kept"},"own_words":""}}
