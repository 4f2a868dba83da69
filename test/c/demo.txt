   0 ms  +f     ->
  60 ms  +c     ->
  90 ms  -f     -> +f -f +c
 150 ms  -c     -> -c
1000 ms  +f     ->
1060 ms  +c     ->
1120 ms  -c     ->
1150 ms  -f     -> +ctrl +c -c -ctrl
2000 ms  +j     ->
2010 ms  +k     ->
2050 ms  timer  -> +esc
2090 ms  -j     -> -esc
2100 ms  -k     ->
3000 ms  +space ->
3200 ms  timer  ->
3300 ms  +j     ->
3340 ms  timer  -> +down
3400 ms  -space ->
3500 ms  -j     -> -down
