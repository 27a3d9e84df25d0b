# Detachable gondola lift

A simulated ski lift that resort software commands over TCP.
