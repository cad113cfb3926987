.count { white-space: nowrap }
small { display: block }
