# An edit of web.policy, for `sysfilter compare` to check.
allow 0 1 3 5 8 19 20               # read, write, close, fstat, lseek, readv, writev
allow 11-15 60 231                  # munmap, brk, signals, exit
allow 44-50 54 232 233 288          # sockets and epoll
allow 9 10 if arg2 & 4 == 0         # mmap and mprotect, without PROT_EXEC
allow 257 if arg2 & 0o103 == 0      # openat, to read a file that exists
errno 30 257                        # any other openat gets EROFS
allow 41 if arg0 == 2 and arg1 & 0xf == 1   # socket, for TCP over IPv4
allow 41 if arg0 & 2 == 2           # meant for IPv6, but it lets much more through
errno 97 41
allow 202 if arg1 & 0x7f == 0       # futex wait
log 202 if arg1 & 0x7f == 1         # futex wake
log 56 57                           # clone and fork
default kill
