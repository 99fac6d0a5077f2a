{"time":"2027-01-05T10:08:00Z","release":"4.8","user":"bob","message":"TypeError: Cannot read properties of null (reading 'total')","stack":"TypeError: Cannot read properties of null (reading 'total')\n    at t (https://console.example/app.js:1:440)\n    at t (https://console.example/app.js:1:540)"}
{"time":"2027-01-05T10:09:00Z","release":"4.8","user":"cy","message":"TypeError: e is null","stack":"t@https://console.example/app.js:1:440\nt@https://console.example/app.js:1:540"}
{"time":"2027-01-05T10:10:00Z","release":"4.8","user":"fay","message":"TypeError: Cannot read properties of null (reading 'total')","stack":"TypeError: Cannot read properties of null (reading 'total')\n    at t (https://console.example/app.js:1:440)\n    at t (https://console.example/app.js:1:540)"}
{"time":"2027-01-05T10:11:00Z","release":"4.8","user":"gus","message":"TypeError: Cannot read properties of null (reading 'total')","stack":"TypeError: Cannot read properties of null (reading 'total')\n    at t (https://console.example/app.js:1:440)\n    at t (https://console.example/app.js:1:540)"}
