.take-down small { flex: 1 1 14rem }
