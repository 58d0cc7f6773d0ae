{"support":[{"name":"Legal","direct_cost":10000.00,"full_cost":10000.00,"measure":"sales","quantity":1000000.000000,"rate":0.010000,"charges":[{"user":"North","quantity":700000.000000,"amount":7000.00},{"user":"South","quantity":300000.000000,"amount":3000.00}]},{"name":"Audit","direct_cost":9999.99,"full_cost":9999.99,"measure":"sales","quantity":1000000.000000,"rate":0.009999990000,"charges":[{"user":"North","quantity":700000.000000,"amount":7000.00},{"user":"South","quantity":300000.000000,"amount":2999.99}]},{"name":"Rebate","direct_cost":-0.01,"full_cost":-0.01,"measure":"calls","quantity":4000000000.000000,"rate":-0.000000000003,"charges":[{"user":"North","quantity":3000000000.000000,"amount":-0.01},{"user":"South","quantity":1000000000.000000,"amount":0.00}]},{"name":"Post","direct_cost":0.00,"full_cost":0.00,"measure":"sales","quantity":1000000.000000,"rate":0.000000,"charges":[{"user":"North","quantity":700000.000000,"amount":0.00},{"user":"South","quantity":300000.000000,"amount":0.00}]}],"units":[{"name":"North","direct_cost":0.00,"charged":13999.99,"rounding":0.00,"total":13999.99},{"name":"South","direct_cost":0.00,"charged":5999.99,"rounding":0.00,"total":5999.99}]}
