0 2 * * * dump
30 2 * * * copy
0 3 * * * vacuum
30 1 * * * expire
*/5 * * * * poll
*/30 1-2 * * * warm
