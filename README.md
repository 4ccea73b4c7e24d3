# Notices Between Work Tasks

A workplace broker that delivers each announcement at a break in a person's tasks, while keeping the warning that they asked for.
