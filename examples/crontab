# Inherited from the last administrator
30 2 * * * backup
0,15,30,45 * * * mon,tue,wed,thu,fri poll
*/45 9-10 13 * fri remind
0 0 30 2 * close-books
