# Split payments
Prices baskets with the register's older C module. SPEC.md says what the finished command does.
