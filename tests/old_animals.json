{"default_outcome":"mammal","corrections":[{"case":{"skin":"feathers","flies":true,"kg":0.5},"outcome":"bird","conditions":[{"feature":"flies","test":{"equals":true}}]},{"case":{"skin":"feathers","flies":false,"kg":40},"outcome":"bird","conditions":[{"feature":"skin","test":{"equals":"feathers"}}]},{"case":{"skin":"fur","flies":true,"kg":0.02},"outcome":"mammal","conditions":[{"feature":"skin","test":{"equals":"fur"}},{"feature":"kg","test":{"below":2}}]}],"approvals":[{"case":{"skin":"fur","flies":false,"kg":20},"outcome":"mammal"},{"case":{"skin":"feathers","flies":true,"kg":0.5},"outcome":"bird"},{"case":{"skin":"feathers","flies":false,"kg":40},"outcome":"bird"},{"case":{"skin":"fur","flies":true,"kg":0.02},"outcome":"mammal"}]}
