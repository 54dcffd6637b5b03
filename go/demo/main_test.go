package main

func Example() {
	main()
	// Output:
	// | Maya  14:00 ######........##########
	// | Noor  16:00                         ############
	// 09:00 Maya cancels.
	// 09:00 to Noor: Could you come at 16:10 instead of 16:00? Reply YES 1 or NO 1 by 10:06.
	// 09:30 from Noor: YES 1
	// 09:30 to Noor: Thanks! Keep your old time until we confirm the new one.
	// 09:30 to Priya: We can fit you in at 14:00. Reply YES 2 or NO 2 by 10:30.
	// 10:30 to Quinn: We can fit you in at 14:00. Reply YES 3 or NO 3 by 11:15.
	// 10:50 from Quinn: YES 3
	// 10:50 to Noor: Thank you. Your booking has moved to 16:10.
	// 10:50 to Quinn: You're booked for 14:00.
	// 10:50 to Olga: We can fit you in at 14:50. Reply YES 4 or NO 4 by 11:42.
	// 11:00 from Priya: YES 2
	// 11:00 to Priya: Sorry, that's no longer available.
	// 11:10 from Olga: YES 4
	// 11:10 to Olga: You're booked for 14:50.
	// | Quinn 14:00 ##########.......#########
	// | Olga  14:50           ####
	// | Noor  16:10                           ############
	// 15:00 Noor cancels.
	// 15:00 to Rosa: 16:10 has come free, and the first to reply gets it. Reply YES 5 or NO 5 by 15:10.
	// 15:00 to Sam: 16:10 has come free, and the first to reply gets it. Reply YES 6 or NO 6 by 15:10.
	// 15:05 from Sam: YES 6
	// 15:05 to Sam: You're booked for 16:10.
	// 15:05 to Rosa: Sorry, we can no longer offer 16:10.
}
