title Beat
tempo 120
ride 200ms

drum kick drop 80cm return 400ms
drum hat  drop 20cm return 500ms

section a
hat  xxxx xxxx    # too fast for one gate
kick x... x...

play a a
