<svg xmlns="http://www.w3.org/2000/svg" width="240" height="132" viewBox="0 0 480 264">
<title>What the Rain Missed</title>
<rect width="480" height="264" fill="#0b0f18"/>
<path fill="#182131" d="M25 26 48 25 46 46 25 47z"/>
<path fill="#192333" d="M50 25 71 25 70 48 48 47z"/>
<path fill="#1a2636" d="M72 26 96 26 94 48 73 48z"/>
<path fill="#192333" d="M98 25 120 25 119 47 96 46z"/>
<path fill="#192333" d="M120 26 143 26 144 47 121 46z"/>
<path fill="#192333" d="M144 25 167 26 167 46 145 46z"/>
<path fill="#1a2636" d="M170 26 190 24 192 48 168 46z"/>
<path fill="#182131" d="M194 24 214 26 214 46 192 48z"/>
<path fill="#182131" d="M218 25 239 26 239 48 217 47z"/>
<path fill="#1a2636" d="M240 24 264 26 262 46 242 47z"/>
<path fill="#161e2d" d="M266 25 288 24 287 48 266 48z"/>
<path fill="#161e2d" d="M288 24 312 25 312 48 289 46z"/>
<path fill="#192333" d="M312 26 334 26 336 48 314 46z"/>
<path fill="#161e2d" d="M336 26 358 24 359 47 336 47z"/>
<path fill="#1a2636" d="M362 25 382 26 384 46 360 46z"/>
<path fill="#161e2d" d="M386 25 408 24 407 48 386 46z"/>
<path fill="#192333" d="M410 24 430 24 430 46 410 47z"/>
<path fill="#192333" d="M433 26 454 26 455 46 434 46z"/>
<path fill="#192333" d="M25 50 47 50 47 71 26 70z"/>
<path fill="#182131" d="M48 50 70 48 71 70 48 70z"/>
<path fill="#1b2738" d="M73 48 94 48 95 72 73 71z"/>
<path fill="#1b2738" d="M97 49 118 49 119 71 97 71z"/>
<path fill="#1b2738" d="M121 49 143 49 143 72 121 70z"/>
<path fill="#192333" d="M144 50 166 49 168 70 144 71z"/>
<path fill="#6e8892" d="M169 48 192 49 192 71 169 72z"/>
<path fill="#778f97" d="M194 49 215 48 215 70 193 71z"/>
<path fill="#778f97" d="M216 49 238 50 240 72 217 70z"/>
<path fill="#2a3f55" d="M240 48 263 49 262 71 241 71z"/>
<path fill="#182131" d="M266 49 287 49 288 71 266 70z"/>
<path fill="#182131" d="M288 49 312 50 310 72 288 71z"/>
<path fill="#182131" d="M312 49 335 49 335 71 312 71z"/>
<path fill="#f5efdd" d="M338 49 360 48 359 71 336 70z"/>
<path fill="#f5efdd" d="M360 50 382 49 382 70 360 70z"/>
<path fill="#f5efdd" d="M386 50 406 50 408 72 384 70z"/>
<path fill="#161e2d" d="M408 50 430 49 431 72 408 72z"/>
<path fill="#182131" d="M432 48 455 49 455 70 432 70z"/>
<path fill="#1a2636" d="M26 72 47 74 48 96 24 95z"/>
<path fill="#3f596c" d="M49 73 70 74 72 95 49 96z"/>
<path fill="#405a6d" d="M72 72 96 73 95 94 73 96z"/>
<path fill="#405a6d" d="M98 72 118 72 119 96 97 94z"/>
<path fill="#1c2839" d="M122 73 142 72 143 96 121 94z"/>
<path fill="#1d2a3b" d="M146 72 168 73 167 95 146 95z"/>
<path fill="#1d2a3b" d="M169 74 192 73 190 94 170 95z"/>
<path fill="#2a4056" d="M194 72 215 73 215 94 194 94z"/>
<path fill="#2a4056" d="M218 73 240 73 238 94 217 94z"/>
<path fill="#2a4056" d="M241 74 264 74 264 94 240 96z"/>
<path fill="#192333" d="M266 73 286 73 288 96 266 94z"/>
<path fill="#1a2636" d="M289 72 310 73 312 94 289 95z"/>
<path fill="#f5efdd" d="M314 74 334 73 334 94 312 96z"/>
<path fill="#f5efdd" d="M337 72 359 72 358 94 337 96z"/>
<path fill="#f5efdd" d="M361 73 384 73 383 96 362 95z"/>
<path fill="#f5efdd" d="M384 74 408 72 408 95 386 95z"/>
<path fill="#f5efdd" d="M410 72 432 74 430 94 408 96z"/>
<path fill="#1b2738" d="M433 72 456 72 455 96 434 94z"/>
<path fill="#192333" d="M26 97 47 96 48 119 24 118z"/>
<path fill="#405a6d" d="M48 97 70 98 72 120 48 118z"/>
<path fill="#3f596c" d="M72 96 96 98 94 120 72 120z"/>
<path fill="#3f596c" d="M97 97 119 96 119 118 96 119z"/>
<path fill="#1a2636" d="M120 96 142 97 143 120 121 120z"/>
<path fill="#1d2a3b" d="M145 96 168 98 167 120 144 118z"/>
<path fill="#1d2a3b" d="M170 98 192 98 190 120 168 120z"/>
<path fill="#2a4056" d="M194 97 215 98 214 120 194 119z"/>
<path fill="#2c4258" d="M216 97 238 98 238 119 217 118z"/>
<path fill="#2b4157" d="M240 97 263 98 263 118 240 120z"/>
<path fill="#1d2a3b" d="M266 97 288 96 286 119 265 120z"/>
<path fill="#1b2738" d="M290 98 310 98 311 119 290 118z"/>
<path fill="#f5efdd" d="M314 96 334 98 336 120 314 118z"/>
<path fill="#f5efdd" d="M336 97 359 98 360 118 338 120z"/>
<path fill="#f5efdd" d="M362 97 384 96 384 118 361 120z"/>
<path fill="#f5efdd" d="M384 98 406 96 408 118 384 119z"/>
<path fill="#f5efdd" d="M408 98 430 96 432 119 408 118z"/>
<path fill="#182131" d="M433 98 455 96 455 120 432 119z"/>
<path fill="#1a2636" d="M26 120 48 121 46 142 25 144z"/>
<path fill="#405a6d" d="M49 121 70 120 71 144 49 143z"/>
<path fill="#3f596c" d="M74 121 95 120 96 143 73 143z"/>
<path fill="#405a6d" d="M97 120 118 120 120 142 98 142z"/>
<path fill="#1d2a3b" d="M121 120 144 120 144 142 120 144z"/>
<path fill="#1a2636" d="M145 121 168 122 167 144 144 144z"/>
<path fill="#1c2839" d="M170 120 191 121 190 142 170 143z"/>
<path fill="#2b4157" d="M194 121 215 122 214 144 193 144z"/>
<path fill="#2a4056" d="M216 120 238 122 240 142 218 143z"/>
<path fill="#2b4157" d="M242 122 262 121 262 142 240 142z"/>
<path fill="#1c2839" d="M265 121 288 121 287 143 266 143z"/>
<path fill="#1a2636" d="M290 121 311 122 312 143 290 144z"/>
<path fill="#f5efdd" d="M313 120 334 120 336 144 314 144z"/>
<path fill="#f5efdd" d="M338 122 359 120 359 142 338 143z"/>
<path fill="#f5efdd" d="M362 120 384 121 382 142 360 142z"/>
<path fill="#f5efdd" d="M385 120 407 120 407 143 384 142z"/>
<path fill="#f5efdd" d="M409 122 432 121 431 142 410 142z"/>
<path fill="#182131" d="M432 122 454 122 456 143 432 142z"/>
<path fill="#1b2738" d="M26 144 47 144 47 167 26 168z"/>
<path fill="#1a2636" d="M50 144 72 145 72 168 48 168z"/>
<path fill="#161e2d" d="M74 144 96 145 96 167 74 168z"/>
<path fill="#161e2d" d="M97 145 119 146 120 167 98 168z"/>
<path fill="#192333" d="M122 145 144 146 142 168 121 167z"/>
<path fill="#192333" d="M146 145 167 145 167 167 145 167z"/>
<path fill="#182131" d="M168 144 191 144 192 166 169 166z"/>
<path fill="#2a3f55" d="M193 145 216 146 215 168 194 166z"/>
<path fill="#2a4056" d="M217 145 239 146 240 167 216 167z"/>
<path fill="#2a4056" d="M240 145 264 146 264 168 241 166z"/>
<path fill="#1c2839" d="M265 144 288 146 288 167 265 167z"/>
<path fill="#1a2636" d="M290 145 312 144 312 166 290 168z"/>
<path fill="#1c2839" d="M313 145 336 146 335 166 313 168z"/>
<path fill="#f5efdd" d="M337 145 359 144 359 167 337 167z"/>
<path fill="#f6f0de" d="M360 146 383 146 383 168 361 166z"/>
<path fill="#f6f0de" d="M385 144 407 144 406 167 384 166z"/>
<path fill="#1d2a3b" d="M409 145 432 145 431 167 409 168z"/>
<path fill="#1d2a3b" d="M432 146 456 144 456 167 432 168z"/>
<path fill="#192333" d="M26 168 46 169 47 192 24 192z"/>
<path fill="#192333" d="M50 170 70 168 71 191 50 191z"/>
<path fill="#1a2636" d="M74 169 95 170 94 191 72 191z"/>
<path fill="#1b2738" d="M96 169 119 169 119 190 98 191z"/>
<path fill="#1c2839" d="M120 169 144 170 143 191 120 191z"/>
<path fill="#1a2636" d="M146 170 167 169 166 192 144 192z"/>
<path fill="#1b2738" d="M170 169 192 170 190 191 170 191z"/>
<path fill="#2b4157" d="M193 170 214 169 215 191 194 190z"/>
<path fill="#2a3f55" d="M217 169 240 169 239 190 218 190z"/>
<path fill="#2b4157" d="M240 168 263 170 262 190 241 192z"/>
<path fill="#1d2a3b" d="M264 169 286 170 288 192 264 190z"/>
<path fill="#1a2636" d="M289 168 310 169 311 192 288 190z"/>
<path fill="#1a2636" d="M312 169 335 169 336 191 314 192z"/>
<path fill="#1d2a3b" d="M338 168 359 169 360 192 336 191z"/>
<path fill="#1b2738" d="M361 170 383 169 384 190 360 192z"/>
<path fill="#1b2738" d="M386 170 408 169 407 191 384 192z"/>
<path fill="#1b2738" d="M410 168 431 169 431 191 408 192z"/>
<path fill="#1c2839" d="M434 170 455 169 456 190 432 190z"/>
<path fill="#192333" d="M24 193 48 193 46 215 25 215z"/>
<path fill="#1a2636" d="M48 194 71 193 71 216 48 216z"/>
<path fill="#1a2636" d="M72 193 95 192 95 215 72 215z"/>
<path fill="#1c2839" d="M96 192 120 192 119 214 97 214z"/>
<path fill="#1a2636" d="M121 192 142 192 143 216 120 214z"/>
<path fill="#1d2a3b" d="M146 192 168 193 166 214 146 216z"/>
<path fill="#1c2839" d="M169 192 192 193 192 215 170 214z"/>
<path fill="#2c4258" d="M193 194 214 194 214 215 192 214z"/>
<path fill="#293d53" d="M218 192 240 192 238 215 216 216z"/>
<path fill="#293d53" d="M240 192 263 192 262 215 240 214z"/>
<path fill="#182131" d="M265 192 286 192 288 214 266 216z"/>
<path fill="#121825" d="M290 192 311 193 310 215 290 216z"/>
<path fill="#121825" d="M312 192 334 193 334 216 314 216z"/>
<path fill="#121825" d="M336 193 358 192 360 216 337 215z"/>
<path fill="#192333" d="M362 194 384 193 383 214 362 215z"/>
<path fill="#182131" d="M385 192 408 194 406 214 386 214z"/>
<path fill="#161e2d" d="M409 193 432 192 431 214 410 215z"/>
<path fill="#192333" d="M432 194 455 192 454 214 433 214z"/>
<path fill="#192333" d="M24 217 47 216 47 240 25 238z"/>
<path fill="#182131" d="M49 218 71 218 71 239 50 239z"/>
<path fill="#192333" d="M72 216 96 216 96 238 72 239z"/>
<path fill="#192333" d="M96 218 120 218 120 240 97 238z"/>
<path fill="#192333" d="M121 218 143 218 143 238 120 240z"/>
<path fill="#161e2d" d="M144 217 167 218 166 239 144 239z"/>
<path fill="#1a2636" d="M170 216 191 218 192 240 168 240z"/>
<path fill="#1a2636" d="M194 218 216 217 214 238 193 240z"/>
<path fill="#1b2738" d="M218 218 238 217 239 240 217 239z"/>
<path fill="#1a2636" d="M240 216 264 217 262 238 240 239z"/>
<path fill="#192333" d="M264 216 287 218 288 239 264 239z"/>
<path fill="#1b2738" d="M290 216 310 216 310 239 288 240z"/>
<path fill="#1b2738" d="M312 216 334 216 335 240 314 239z"/>
<path fill="#161e2d" d="M336 218 359 217 359 238 337 240z"/>
<path fill="#182131" d="M360 218 384 218 384 238 360 240z"/>
<path fill="#192333" d="M386 217 407 217 406 238 384 239z"/>
<path fill="#192333" d="M409 216 431 216 432 239 410 238z"/>
<path fill="#161e2d" d="M432 217 456 218 456 240 433 238z"/>
</svg>
