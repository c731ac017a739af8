# sysfilter

Turns a service's system call policy into a compact decision graph, and enforces it on simulated
processes. SPEC.md has the brief, and NOTES.md the rules that must always hold.
