.count { white-space: nowrap }
small { display: block; margin-top: 0.35rem }
.not-logged { white-space: normal }
