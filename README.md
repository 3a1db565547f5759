# Campaign Email Pileup

An HTTP service on Postgres. It follows email sequences into the ones that they hand prospects to, and finds the routes that would flood a prospect or never end.
