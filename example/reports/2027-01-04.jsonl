{"time":"2027-01-04T10:01:00Z","release":"4.8","user":"ann","message":"TypeError: Cannot read properties of null (reading 'bytes')","stack":"TypeError: Cannot read properties of null (reading 'bytes')\n    at t (https://console.example/app.js:1:40)\n    at t (https://console.example/app.js:1:140)\n    at t (https://console.example/app.js:1:540)"}
{"time":"2027-01-04T10:02:00Z","release":"4.8","user":"bob","message":"TypeError: Cannot read properties of null (reading 'bytes')","stack":"TypeError: Cannot read properties of null (reading 'bytes')\n    at t (https://console.example/app.js:1:40)\n    at t (https://console.example/app.js:1:140)\n    at t (https://console.example/app.js:1:540)"}
{"time":"2027-01-04T10:03:00Z","release":"4.8","user":"ann","message":"TypeError: e is null","stack":"t@https://console.example/app.js:1:440\nt@https://console.example/app.js:1:540"}
{"time":"2027-01-04T10:04:00Z","release":"4.8","user":"cy","message":"TypeError: Cannot read properties of null (reading 'total')","stack":"TypeError: Cannot read properties of null (reading 'total')\n    at t (https://console.example/app.js:1:440)\n    at t (https://console.example/app.js:1:540)"}
{"time":"2027-01-04T10:05:00Z","release":"4.8","user":"dee","message":"TypeError: Cannot read properties of null (reading 'total')","stack":"TypeError: Cannot read properties of null (reading 'total')\n    at t (https://console.example/app.js:1:440)\n    at t (https://console.example/app.js:1:540)"}
{"time":"2027-01-04T10:06:00Z","release":"4.8","user":"eli","message":"TypeError: e is null","stack":"t@https://console.example/app.js:1:440\nt@https://console.example/app.js:1:540"}
{"time":"2027-01-04T10:07:00Z","release":"4.8","user":"fay","message":"Script error."}
