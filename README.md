# Homebrew Competition Flights

An HTTP service on Postgres that runs a judged homebrew competition.
