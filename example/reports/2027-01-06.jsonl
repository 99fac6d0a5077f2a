{"time":"2027-01-06T10:12:00Z","release":"4.10","user":"ann","message":"TypeError: e is null","stack":"t@https://console.example/app.js:1:40\nt@https://console.example/app.js:1:140\nt@https://console.example/app.js:1:340"}
{"time":"2027-01-06T10:13:00Z","release":"4.10","user":"bob","message":"TypeError: Cannot read properties of null (reading 'bindings')","stack":"TypeError: Cannot read properties of null (reading 'bindings')\n    at t (https://console.example/app.js:1:40)\n    at t (https://console.example/app.js:1:140)\n    at t (https://console.example/app.js:1:140)\n    at t (https://console.example/app.js:1:340)"}
{"time":"2027-01-06T10:14:00Z","release":"4.10","user":"cy","message":"TypeError: Cannot read properties of null (reading 'bindings')","stack":"TypeError: Cannot read properties of null (reading 'bindings')\n    at t (https://console.example/app.js:1:40)\n    at t (https://console.example/app.js:1:140)\n    at t (https://console.example/app.js:1:140)\n    at t (https://console.example/app.js:1:140)\n    at t (https://console.example/app.js:1:340)"}
{"time":"2027-01-06T10:15:00Z","release":"4.10","user":"dee","message":"TypeError: e is null","stack":"t@https://console.example/app.js:1:40\nt@https://console.example/app.js:1:140\nt@https://console.example/app.js:1:340"}
{"time":"2027-01-06T10:16:00Z","release":"4.10","user":"ann","message":"TypeError: Cannot read properties of null (reading 'bindings')","stack":"TypeError: Cannot read properties of null (reading 'bindings')\n    at t (https://console.example/app.js:1:40)\n    at t (https://console.example/app.js:1:140)\n    at t (https://console.example/app.js:1:140)\n    at t (https://console.example/app.js:1:340)"}
{"time":"2027-01-06T10:17:00Z","release":"4.10","user":"eli","message":"TypeError: Cannot read properties of null (reading 'bytes')","stack":"TypeError: Cannot read properties of null (reading 'bytes')\n    at t (https://console.example/app.js:1:440)\n    at t (https://console.example/app.js:1:540)\n    at t (https://console.example/app.js:1:340)"}
{"time":"2027-01-06T10:18:00Z","release":"4.10","user":"fay","message":"TypeError: e is null","stack":"t@https://console.example/app.js:1:440\nt@https://console.example/app.js:1:540\nt@https://console.example/app.js:1:340"}
{"time":"2027-01-06T10:19:00Z","release":"4.8","user":"gus","message":"TypeError: Cannot read properties of null (reading 'total')","stack":"TypeError: Cannot read properties of null (reading 'total')\n    at t (https://console.example/app.js:1:440)\n    at t (https://console.example/app.js:1:540)"}
{"time":"2027-01-06T10:20:00Z","release":"4.8","user":"gus","message":"TypeError: Cannot read properties of null (reading 'total')","stack":"TypeError: Cannot read properties of null (reading 'total')\n    at t (https://console.example/app.js:1:440)\n    at t (https://console.example/app.js:1:540)"}
{"time":"2027-01-06T10:21:00Z","release":"4.8","user":"gus","message":"TypeError: e is null","stack":"t@https://console.example/app.js:1:440\nt@https://console.example/app.js:1:540"}
{"time":"2027-01-06T10:22:00Z","release":"4.9","user":"dee","message":"Script error."}
{"time":"2027-01-06T10:23:00Z","release":"4.10","user":"hal","message":"TypeError: Cannot read properties of null (reading 'bytes')","stack":"TypeError: Cannot read properties of null (reading 'bytes')\n    at t (https://console.example/app.js:1:440)\n    at t (https://console.example/app.js:1:340)\n    at t (https://console.example/app.js:1:340)\n    at t (https://console.example/app.js:1:340)\n    at t (https://console.example/app.js:1:340)\n    at t (https://console.example/app.js:1:340)\n    at t (https://console.example/app.js:1:340)\n    at t (https://console.example/app.js:1:340)\n    at t (https://console.example/app.js:1:340)\n    at t (https://console.example/app.js:1:340)"}
