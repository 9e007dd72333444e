import ./samples { named }

expect listed(named("C")) == "C"
expect listed(named("CL")) == "C and L"
expect listed(named("ACL")) == "A, C and L"
expect chained(named("LAC")) == "L over A over C"
