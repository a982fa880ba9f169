{"default_outcome":"normal","corrections":[{"case":{"tsh":6,"treated":false},"outcome":"high","conditions":[{"feature":"tsh","test":{"above":4.5}}]},{"case":{"tsh":7,"treated":true},"outcome":"raise dose","conditions":[{"feature":"treated","test":{"equals":true}}]},{"case":{"tsh":4.3,"treated":true},"outcome":"recheck","conditions":[{"feature":"tsh","test":{"at_least":4.3}}]},{"case":{"tsh":9,"treated":true},"outcome":"high","conditions":[{"feature":"tsh","test":{"at_least":9}}]}],"approvals":[{"case":{"tsh":2,"treated":false},"outcome":"normal"},{"case":{"tsh":4.2,"treated":false},"outcome":"normal"},{"case":{"tsh":6,"treated":false},"outcome":"high"},{"case":{"tsh":5,"treated":false},"outcome":"high"},{"case":{"tsh":7,"treated":true},"outcome":"raise dose"},{"case":{"tsh":4.3,"treated":true},"outcome":"recheck"},{"case":{"tsh":9,"treated":true},"outcome":"high"}]}
