start web
attach web web
call web 41 2 1
call web 57
fork web worker
attach worker worker
call worker 0 5
call worker 41 2 1          # its own filter refuses a socket
call worker 257 3 0 0o101   # its parent's refuses to write a file
call worker 59              # and kills it for execve
call worker 1 5
call web 1 5
exit web
