# Which Payment Retries Work

An HTTP service that groups failed subscription charges into recovery episodes, and measures what each further retry brings in, by reason for refusal.
